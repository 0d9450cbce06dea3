// An alphabet turned around, to look up a letter by its spelling.

import ./alphabet { Alphabet }
import ./clashes { Clash, Source }
import ./problems { SeparatorInUse }

part definitions/codebook

pub type Codebook {
  // The source text that each spelling is read as.
  pub readonly readings: Map<List<Char>, List<Char>> = Map(),
  // The sizes that spellings have. There are few, so a search tries each of them.
  pub readonly sizes: List<Size> = [],
  characters: Set<Char> = Set(),
}
  claim every spelling, _ in @readings { spelling.size > 0 and @sizes.has(spelling.size) }
  claim every spelling, _ in @readings {
    every character in spelling { @characters.has(character) }
  }
  claim every character in @characters {
    any spelling, _ in @readings { spelling.has(character) }
  }

// Fails if a letter is spelled as another is, or as nothing, which no separator could make up for.
pub fn Codebook.of(alphabet: Alphabet) -> Codebook fails Clash {
  claim succeeds == alphabet.has_distinct_spellings()
  claim if succeeds {
    result.reads_all(alphabet) and result.reads_only(alphabet, none)
  }

  claim if fails clash { clash.is_possible(alphabet) }

  // A letter that's spelled as nothing makes the shortest clash of all, so it's looked for first.
  for letter, spelling in alphabet.spellings {
    if spelling.is_empty() {
      fail Clash { first: Source([letter], spelling), second: Source {} }
    }
  }

  var book = Codebook {}
  for letter, spelling in alphabet.spellings {
    invariant book.reads_only(alphabet, none)
    invariant every _, reading in book.readings { not _rest.has(reading[0]) }
    invariant every done, known in alphabet.spellings { _rest.has(done) or book.reads(known, done) }

    book.add_letter(letter, spelling)
  }

  for letter, spelling in alphabet.all_caps {
    invariant book.reads_only(alphabet, none)
    invariant every known, reading in book.readings {
      not _rest.has(reading[0]) or alphabet.spellings.get(reading[0]) == known
    }

    invariant every done, known in alphabet.spellings { book.reads(known, done) }
    invariant every done, known in alphabet.all_caps { _rest.has(done) or book.reads(known, done) }

    book.add_letter(letter, spelling)
  }

  book
}

fn Codebook.add_letter(edit self, letter: Char, spelling: [Char]) fails Clash {
  proved require spelling.size > 0

  if @readings.get(spelling) is some(other) {
    fail Clash { first: Source(other, spelling), second: Source([letter], spelling) }
  }

  @add(spelling, [letter])
}

// Adds the separator as a spelling that's read as nothing. It can't be part of another spelling,
// or it could itself run together with the letters beside it.
pub fn Codebook.add_separator(edit self, separator: Char) fails SeparatorInUse {
  claim if succeeds { @has_separator(separator) }
  claim fails == (old self).has_character(separator)
  claim if fails found {
    found.separator == separator
      and found.replacement.char_list().has(separator)
      and (old @readings).has(found.replacement.char_list())
  }

  for spelling, _ in @readings {
    if spelling.has(separator) {
      fail SeparatorInUse { separator, replacement: Text.from_chars(spelling) }
    }
  }

  @add([separator], [])
}

fn Codebook.add(edit self, spelling: [Char], take reading: List<Char>) {
  proved require spelling.size > 0

  @readings[spelling] = reading
  @sizes.push_unique(spelling.size)
  @characters.extend(spelling)
}

// Returns true if some spelling has this character in it.
pub fn Codebook.has_character(self, character: Char) -> Bool { @characters.has(character) }

// Returns true if the `size` characters from `at` on are a spelling.
pub fn Codebook.has_spelling(self, text: [Char], at: Size, size: Size) -> Bool {
  size <= text.size - at and @readings.has(text[at..at + size])
}
