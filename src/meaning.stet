// What converted text means, for claims to use. None of this runs.

import ./codebook { Codebook }

// The text is some of the book's spellings, one after another.
pub spec fn is_readable(book: Codebook, text: [Char]) -> Bool {
  decreases text.size

  text.size == 0 or any size in 1..=text.size {
    book.readings.has(text[..size]) and is_readable(book, text[size..])
  }
}

// Some reading of the text begins with a spelling of this size.
pub spec fn can_start(book: Codebook, text: [Char], size: Int) -> Bool {
  1 <= size <= text.size and book.readings.has(text[..size]) and is_readable(book, text[size..])
}

// The size of the longest spelling that a reading of the text begins with, or 0 if there's none.
pub spec fn first_size(book: Codebook, text: [Char]) -> Int {
  claim result == 0 or can_start(book, text, result)
  claim every size in 1..=text.size {
    if can_start(book, text, size) { size <= result }
  }

  claim is_readable(book, text) == (text.size == 0 or result > 0)

  longest_start(book, text, text.size)
}

spec fn longest_start(book: Codebook, text: [Char], limit: Int) -> Int {
  claim result == 0 or can_start(book, text, result)
  claim every size in 1..=limit {
    if can_start(book, text, size) { size <= result }
  }

  if limit <= 0 { return 0 }
  if can_start(book, text, limit) { limit } else { longest_start(book, text, limit - 1) }
}

// What a readable text is read as.
pub spec fn source_of(book: Codebook, text: [Char]) -> [Char] {
  decreases text.size

  size = first_size(book, text)
  if size == 0 {
    []
  } else {
    book.reading_of(text[..size]) + source_of(book, text[size..])
  }
}

// A text of any size, for a claim about all of them.
pub spec data AnyText { characters: List<Char> }

// No text has readings that begin with different spellings, so no text has two readings.
pub spec fn is_unambiguous(book: Codebook) -> Bool {
  every text: AnyText { has_one_start(book, text.characters) }
}

pub spec fn has_one_start(book: Codebook, text: [Char]) -> Bool {
  every size in 1..first_size(book, text) { not can_start(book, text, size) }
}
