// What converted text means, for claims to use. None of this runs.

import ../alphabet { Alphabet }
import ../clashes { Clash }
import ../codebook { Codebook }
import ../signs { Signs }
import ./sign_rules { lowered_letter }

// The text is some of the book's spellings, one after another.
pub spec fn is_readable(book: Codebook, text: [Char]) -> Bool {
  decreases text.size

  text.size == 0 or any size in 1..=text.size {
    book.readings.has(text[..size]) and is_readable(book, text[size..])
  }
}

// Some reading of the text begins with a spelling of this size.
pub spec fn can_start(book: Codebook, text: [Char], size: Int) -> Bool {
  1 <= size <= text.size and book.readings.has(text[..size]) and is_readable(book, text[size..])
}

// The size of the longest spelling that a reading of the text begins with, or 0 if there's none.
pub spec fn first_size(book: Codebook, text: [Char]) -> Int {
  claim result == 0 or can_start(book, text, result)
  claim every size in 1..=text.size {
    if can_start(book, text, size) { size <= result }
  }

  claim is_readable(book, text) == (text.size == 0 or result > 0)

  longest_start(book, text, text.size)
}

spec fn longest_start(book: Codebook, text: [Char], limit: Int) -> Int {
  claim result == 0 or can_start(book, text, result)
  claim every size in 1..=limit {
    if can_start(book, text, size) { size <= result }
  }

  if limit <= 0 { return 0 }
  if can_start(book, text, limit) { limit } else { longest_start(book, text, limit - 1) }
}

// What a readable text is read as.
pub spec fn source_of(book: Codebook, text: [Char]) -> [Char] {
  decreases text.size

  size = first_size(book, text)
  if size == 0 {
    []
  } else {
    book.reading_of(text[..size]) + source_of(book, text[size..])
  }
}

// Some reading gets as far as this position, and none gets past it.
pub spec fn reads_up_to(book: Codebook, text: [Char], position: Int) -> Bool {
  0 <= position <= text.size
    and is_readable(book, text[..position])
    and every end in position + 1..=text.size { not is_readable(book, text[..end]) }
}

// A text of any size, for a claim about all of them.
pub spec data AnyText { characters: List<Char> }

// No two sources are written alike.
pub spec fn is_one_to_one(alphabet: Alphabet) -> Bool {
  opaque

  every first: AnyText {
    every second: AnyText { not collide(alphabet, first.characters, second.characters) }
  }
}

pub spec fn collide(alphabet: Alphabet, first: [Char], second: [Char]) -> Bool {
  first != second
    and (every letter in first { alphabet.covers(letter) })
    and (every letter in second { alphabet.covers(letter) })
    and alphabet.written(first) == alphabet.written(second)
}

// No text has readings that begin with different spellings, so no text has two readings.
pub spec fn is_unambiguous(book: Codebook) -> Bool {
  every text: AnyText { has_one_start(book, text.characters) }
}

pub spec fn has_one_start(book: Codebook, text: [Char]) -> Bool {
  every size in 1..first_size(book, text) { not can_start(book, text, size) }
}

// Some reading of the whole text has this position in the middle of a spelling.
pub spec fn is_crossed(book: Codebook, text: [Char], at: Int) -> Bool {
  at <= text.size and any start in 0..at { at < end_from(book, text, start) }
}

// The furthest end of a spelling that starts here in a reading of the whole text, if there is one.
pub spec fn end_from(book: Codebook, text: [Char], start: Int) -> Int {
  if 0 <= start <= text.size and is_readable(book, text[..start]) {
    start + first_size(book, text[start..])
  } else {
    0
  }
}

// The spellings that make up `plain` from `at` on, with a separator wherever they run together.
pub spec fn separated(
  book: Codebook,
  plain: [Char],
  at: Int,
  spellings: [[Char]],
  separator: Char,
) -> [Char] {
  decreases spellings.size

  first = spellings.first() else return []
  rest = first + separated(book, plain, at + first.size, spellings[1..], separator)
  if is_crossed(book, plain, at) { [separator] + rest } else { rest }
}

// Each spelling is read as the letter in the same place.
pub spec fn reads_each(book: Codebook, spellings: [[Char]], letters: [Char]) -> Bool {
  spellings.size == letters.size
    and every i in 0..letters.size { book.reads(spellings[i], letters[i]) }
}

// Every spelling of every letter is read as that letter, or as its sign if it's a sign's capital.
pub spec fn reads_all_lowered(book: Codebook, alphabet: Alphabet, signs: Signs) -> Bool {
  (every letter, spelling in alphabet.spellings {
    book.reads(spelling, lowered_letter(signs, letter))
  })
    and every letter, spelling in alphabet.all_caps {
      book.reads(spelling, lowered_letter(signs, letter))
    }
}

pub spec fn joined(spellings: [[Char]]) -> [Char] { spellings.flat_map(spelling => spelling) }

pub spec fn reads_as(book: Codebook, text: [Char], letters: [Char]) -> Bool {
  is_readable(book, text) and source_of(book, text) == letters
}

// The spellings one after another, with the separator, if there is one, wherever they run together.
pub spec fn stretch_of(book: Codebook, spellings: [[Char]], separator: Char?) -> [Char] {
  chosen = separator else return joined(spellings)
  separated(book, joined(spellings), 0, spellings, chosen)
}

pub spec fn can_read_back(book: Codebook, separator: Char?) -> Bool {
  if separator is some(chosen) { book.has_separator(chosen) } else { is_unambiguous(book) }
}

pub spec fn stripped(text: [Char], separator: Char) -> [Char] { text.filter(c => c != separator) }

// The sources differ, and the book reads one text as either of them.
pub spec fn is_read_both_ways(book: Codebook, clash: Clash) -> Bool {
  Clash { first, second } = clash
  first.letters != second.letters
    and reads_each(book, first.spellings, first.letters)
    and reads_each(book, second.spellings, second.letters)
    and first.output() == second.output()
}
