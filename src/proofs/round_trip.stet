// Why converted text reads back as its original.

import ../alphabet { Alphabet }
import ../codebook { Codebook }
import ../definitions/meaning {
  AnyText, can_read_back, can_start, collide, first_size, is_crossed, is_one_to_one, is_readable,
  is_unambiguous, joined, reads_as, reads_each, separated, source_of, stretch_of, stripped,
}
import ./readable

pub proof fn stretch_reads_back(
  book: Codebook,
  spellings: [[Char]],
  letters: [Char],
  separator: Char?,
) {
  require can_read_back(book, separator), reads_each(book, spellings, letters)
  claim reads_as(book, stretch_of(book, spellings, separator), letters)
  claim if separator is some(chosen) {
    stripped(stretch_of(book, spellings, separator), chosen) == joined(spellings)
  }

  if separator is some(chosen) {
    separated_reads_back(book, joined(spellings), 0, spellings, letters, chosen)
  } else {
    joined_reads_back(book, spellings, letters)
  }
}

proof fn joined_reads_back(book: Codebook, spellings: [[Char]], letters: [Char]) {
  require is_unambiguous(book), reads_each(book, spellings, letters)
  decreases letters.size
  claim reads_as(book, joined(spellings), letters)

  if letters.size > 0 {
    rest = joined(spellings[1..])
    joined_reads_back(book, spellings[1..], letters[1..])
    prove joined(spellings) == spellings[0] + rest
    prove book.reads(spellings[0], letters[0])
    spelling_can_start(book, spellings[0], rest)

    // The text has only one start, so the reader takes this one.
    prove first_size(book, spellings[0] + rest) == spellings[0].size
  }
}

// Two sources that were written alike would both be what that text reads as.
pub proof fn unambiguous_is_one_to_one(alphabet: Alphabet, book: Codebook) {
  require book.reads_all(alphabet), is_unambiguous(book)
  claim is_one_to_one(alphabet)

  prove every first: AnyText {
    every second: AnyText { not collide(alphabet, first.characters, second.characters) }
  } by {
    if collide(alphabet, first.characters, second.characters) {
      // The one text is read as the first source, and also as the second.
      written_reads_back(alphabet, book, first.characters)
      written_reads_back(alphabet, book, second.characters)
    }
  }
}

proof fn written_reads_back(alphabet: Alphabet, book: Codebook, letters: [Char]) {
  require book.reads_all(alphabet), is_unambiguous(book)
  require every letter in letters { alphabet.covers(letter) }
  claim reads_as(book, alphabet.written(letters), letters)

  joined_reads_back(book, alphabet.written_each(letters), letters)
}

proof fn spelling_can_start(book: Codebook, spelling: [Char], rest: [Char]) {
  require book.readings.has(spelling), is_readable(book, rest)
  claim can_start(book, spelling + rest, spelling.size) and is_readable(book, spelling + rest)

  prove (spelling + rest)[..spelling.size] == spelling
    and (spelling + rest)[spelling.size..] == rest
}

proof fn reads_first(book: Codebook, spelling: [Char], rest: [Char]) {
  require book.readings.has(spelling), first_size(book, spelling + rest) == spelling.size
  claim source_of(book, spelling + rest) == book.reading_of(spelling) + source_of(book, rest)
}

proof fn separated_reads_back(
  book: Codebook,
  plain: [Char],
  at: Int,
  spellings: [[Char]],
  letters: [Char],
  separator: Char,
) {
  require book.has_separator(separator), reads_each(book, spellings, letters)
  require 0 <= at <= plain.size
    and is_readable(book, plain[..at])
    and plain[at..] == joined(spellings)
  decreases letters.size
  claim reads_as(book, separated(book, plain, at, spellings, separator), letters)
  claim stripped(separated(book, plain, at, spellings, separator), separator) == plain[at..]

  if letters.size > 0 {
    first = spellings[0]
    next = at + first.size
    rest = separated(book, plain, next, spellings[1..], separator)
    prove book.reads(first, letters[0])
    prove joined(spellings) == first + joined(spellings[1..])
    readable.readable_push(book, plain[..at], first)
    separated_reads_back(book, plain, next, spellings[1..], letters[1..], separator)

    stripped_keeps(first, rest, separator)
    longest_is_right(book, plain, at, first, rest, separator)
    reads_first(book, first, rest)
    prove reads_as(book, first + rest, letters)
    separator_is_skipped(book, first + rest, separator)
  }
}

proof fn stripped_keeps(spelling: [Char], rest: [Char], separator: Char) {
  require not spelling.has(separator)
  claim stripped(spelling + rest, separator) == spelling + stripped(rest, separator)
}

// A longer spelling would run across the end of this one, and so there'd be a separator in its way.
proof fn longest_is_right(
  book: Codebook,
  plain: [Char],
  at: Int,
  first: [Char],
  rest: [Char],
  separator: Char,
) {
  require book.has_separator(separator), book.readings.has(first), is_readable(book, rest)
  require 0 <= at <= plain.size and is_readable(book, plain[..at])
  require stripped(first + rest, separator) == plain[at..]
  require if is_crossed(book, plain, at + first.size) and rest.size > 0 { rest[0] == separator }
  claim first_size(book, first + rest) == first.size

  text = first + rest
  size = first_size(book, text)
  spelling_can_start(book, first, rest)
  if size > first.size {
    stripped_keeps(text[..size], text[size..], separator)
    stripped_is_readable(book, text[size..], separator)

    // With the separators taken out, the longer spelling is part of a reading of the plain text.
    prove is_crossed(book, plain, at + first.size)

    // So it has a separator inside it, which no spelling does.
    prove text[..size][first.size] == separator
  }
}

proof fn stripped_is_readable(book: Codebook, text: [Char], separator: Char) {
  require book.has_separator(separator), is_readable(book, text)
  decreases text.size
  claim is_readable(book, stripped(text, separator))

  size = first_size(book, text)
  if size > 0 {
    stripped_is_readable(book, text[size..], separator)
    if text[..size] != [separator] { stripped_keeps(text[..size], text[size..], separator) }
  }
}

proof fn separator_is_skipped(book: Codebook, text: [Char], separator: Char) {
  require book.has_separator(separator), is_readable(book, text)
  claim reads_as(book, [separator] + text, source_of(book, text))
  claim stripped([separator] + text, separator) == stripped(text, separator)

  whole = [separator] + text
  prove first_size(book, whole) == 1
}
