// What converted text means, for claims to use. None of this runs.

import ./alphabet { Alphabet }
import ./codebook { Codebook }

// The text is some of the book's spellings, one after another.
pub spec fn is_readable(book: Codebook, text: [Char]) -> Bool {
  decreases text.size

  text.size == 0 or any size in 1..=text.size {
    book.readings.has(text[..size]) and is_readable(book, text[size..])
  }
}

// Some reading of the text begins with a spelling of this size.
pub spec fn can_start(book: Codebook, text: [Char], size: Int) -> Bool {
  1 <= size <= text.size and book.readings.has(text[..size]) and is_readable(book, text[size..])
}

// The size of the longest spelling that a reading of the text begins with, or 0 if there's none.
pub spec fn first_size(book: Codebook, text: [Char]) -> Int {
  claim result == 0 or can_start(book, text, result)
  claim every size in 1..=text.size {
    if can_start(book, text, size) { size <= result }
  }

  claim is_readable(book, text) == (text.size == 0 or result > 0)

  longest_start(book, text, text.size)
}

spec fn longest_start(book: Codebook, text: [Char], limit: Int) -> Int {
  claim result == 0 or can_start(book, text, result)
  claim every size in 1..=limit {
    if can_start(book, text, size) { size <= result }
  }

  if limit <= 0 { return 0 }
  if can_start(book, text, limit) { limit } else { longest_start(book, text, limit - 1) }
}

// What a readable text is read as.
pub spec fn source_of(book: Codebook, text: [Char]) -> [Char] {
  decreases text.size

  size = first_size(book, text)
  if size == 0 {
    []
  } else {
    book.reading_of(text[..size]) + source_of(book, text[size..])
  }
}

// Some reading gets as far as this position, and none gets past it.
pub spec fn reads_up_to(book: Codebook, text: [Char], position: Int) -> Bool {
  0 <= position <= text.size
    and is_readable(book, text[..position])
    and every end in position + 1..=text.size { not is_readable(book, text[..end]) }
}

// A text of any size, for a claim about all of them.
pub spec data AnyText { characters: List<Char> }

// No two sources are written alike.
pub spec fn is_one_to_one(alphabet: Alphabet) -> Bool {
  opaque

  every first: AnyText {
    every second: AnyText { not collide(alphabet, first.characters, second.characters) }
  }
}

pub spec fn collide(alphabet: Alphabet, first: [Char], second: [Char]) -> Bool {
  first != second
    and (every letter in first { alphabet.covers(letter) })
    and (every letter in second { alphabet.covers(letter) })
    and alphabet.written(first) == alphabet.written(second)
}

// No text has readings that begin with different spellings, so no text has two readings.
pub spec fn is_unambiguous(book: Codebook) -> Bool {
  every text: AnyText { has_one_start(book, text.characters) }
}

pub spec fn has_one_start(book: Codebook, text: [Char]) -> Bool {
  every size in 1..first_size(book, text) { not can_start(book, text, size) }
}

// Some reading of the whole text has this position in the middle of a spelling.
pub spec fn is_crossed(book: Codebook, text: [Char], at: Int) -> Bool {
  at <= text.size and any start in 0..at { at < end_from(book, text, start) }
}

// The furthest end of a spelling that starts here in a reading of the whole text, if there is one.
pub spec fn end_from(book: Codebook, text: [Char], start: Int) -> Int {
  if 0 <= start <= text.size and is_readable(book, text[..start]) {
    start + first_size(book, text[start..])
  } else {
    0
  }
}

// The spellings that make up `plain` from `at` on, with a separator wherever they run together.
pub spec fn separated(
  book: Codebook,
  plain: [Char],
  at: Int,
  spellings: [[Char]],
  separator: Char,
) -> [Char] {
  decreases spellings.size

  first = spellings.first() else return []
  rest = first + separated(book, plain, at + first.size, spellings[1..], separator)
  if is_crossed(book, plain, at) { [separator] + rest } else { rest }
}

proof fn readable_join(book: Codebook, a: [Char], b: [Char]) {
  require is_readable(book, a), is_readable(book, b)
  decreases a.size
  claim is_readable(book, a + b)

  size = first_size(book, a)
  if size > 0 {
    readable_join(book, a[size..], b)
    prove (a + b)[..size] == a[..size] and (a + b)[size..] == a[size..] + b
  }
}

pub proof fn readable_push(book: Codebook, text: [Char], spelling: [Char]) {
  require is_readable(book, text), book.readings.has(spelling)
  claim is_readable(book, text + spelling)

  readable_join(book, text, spelling)
}

// Some reading of the text ends with a spelling of this size.
pub spec fn can_end(book: Codebook, text: [Char], size: Int) -> Bool {
  1 <= size <= text.size
    and book.readings.has(text[text.size - size..])
    and is_readable(book, text[..text.size - size])
}

// The size of the last spelling in some reading of the text.
spec fn last_size(book: Codebook, text: [Char]) -> Int {
  decreases text.size

  size = first_size(book, text)
  if size == 0 or size == text.size { size } else { last_size(book, text[size..]) }
}

proof fn readable_can_end(book: Codebook, text: [Char]) {
  require is_readable(book, text), text.size > 0
  decreases text.size
  claim can_end(book, text, last_size(book, text))

  size = first_size(book, text)
  if size < text.size { readable_can_end(book, text[size..]) }
}

pub proof fn readable_by_its_end(book: Codebook, text: [Char]) {
  require text.size > 0
  claim is_readable(book, text) == any size in book.sizes { can_end(book, text, size) }

  if is_readable(book, text) {
    readable_can_end(book, text)
  } else if book.sizes.first_where(size => can_end(book, text, size)) is some(size) {
    readable_push(book, text[..text.size - size], text[text.size - size..])
  }
}
