// Why converted text reads back as its original. None of this runs.

import ./codebook { Codebook }
import ./meaning {
  AnyText, can_start, first_size, has_one_start, is_readable, is_unambiguous, source_of,
}

// Each spelling is read as the letter in the same place.
pub spec fn spells(book: Codebook, spellings: [[Char]], letters: [Char]) -> Bool {
  spellings.size == letters.size
    and every i in 0..letters.size { book.reads(spellings[i], letters[i]) }
}

pub spec fn joined(spellings: [[Char]]) -> [Char] { spellings.flat_map(spelling => spelling) }

pub spec fn reads_as(book: Codebook, text: [Char], letters: [Char]) -> Bool {
  is_readable(book, text) and source_of(book, text) == letters
}

pub proof fn joined_reads_back(book: Codebook, spellings: [[Char]], letters: [Char]) {
  require is_unambiguous(book), spells(book, spellings, letters)
  decreases letters.size
  claim reads_as(book, joined(spellings), letters)

  if letters.size > 0 {
    rest = joined(spellings[1..])
    joined_reads_back(book, spellings[1..], letters[1..])
    prove joined(spellings) == spellings[0] + rest
    prove book.reads(spellings[0], letters[0])
    spelling_can_start(book, spellings[0], rest)
    prove has_one_start(book, AnyText { characters: spellings[0] + rest }.characters)
    prove first_size(book, spellings[0] + rest) == spellings[0].size
    reads_first(book, spellings[0], rest)
  }
}

proof fn spelling_can_start(book: Codebook, spelling: [Char], rest: [Char]) {
  require book.readings.has(spelling), is_readable(book, rest)
  claim can_start(book, spelling + rest, spelling.size) and is_readable(book, spelling + rest)

  prove (spelling + rest)[..spelling.size] == spelling
    and (spelling + rest)[spelling.size..] == rest
}

proof fn reads_first(book: Codebook, spelling: [Char], rest: [Char]) {
  require book.readings.has(spelling), first_size(book, spelling + rest) == spelling.size
  claim source_of(book, spelling + rest) == book.reading_of(spelling) + source_of(book, rest)

  prove (spelling + rest)[..spelling.size] == spelling
    and (spelling + rest)[spelling.size..] == rest
}

pub proof fn readable_is_known(book: Codebook, text: [Char]) {
  decreases text.size
  claim if is_readable(book, text) {
    every character in text { book.has_character(character) }
  }

  size = first_size(book, text)
  if size > 0 {
    readable_is_known(book, text[size..])
    prove every character in text[..size] { book.has_character(character) }
    prove text == text[..size] + text[size..]
  }
}
