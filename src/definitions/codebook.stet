// What claims can say of the spellings that a codebook reads.

part of codebook

// A proof's lists can be longer than any that a Map can be asked for.
pub spec fn Codebook.reading_of(self, spelling: [Char]) -> [Char] {
  if spelling.size <= Size.max_items() and @readings.has(spelling) {
    @readings[spelling]
  } else {
    []
  }
}

pub spec fn Codebook.reads(self, spelling: [Char], letter: Char) -> Bool {
  @reading_of(spelling) == [letter]
}

// Every spelling of every letter is read as that letter.
pub spec fn Codebook.reads_all(self, alphabet: Alphabet) -> Bool {
  (every letter, spelling in alphabet.spellings { @reads(spelling, letter) })
    and every letter, spelling in alphabet.all_caps { @reads(spelling, letter) }
}

// Nothing else is read, apart from the separator.
pub spec fn Codebook.reads_only(self, alphabet: Alphabet, separator: Char?) -> Bool {
  every spelling, reading in @readings {
    (separator is some(chosen) and spelling == [chosen])
      or (reading.size == 1 and alphabet.spells(reading[0], spelling))
  }
}

// The separator is read as nothing, and no other spelling has it.
pub spec fn Codebook.has_separator(self, separator: Char) -> Bool {
  @readings.has([separator])
    and @reading_of([separator]).size == 0
    and every spelling, _ in @readings { spelling == [separator] or not spelling.has(separator) }
}

// Each spelling is read as one letter, and a letter's spellings are all of one size.
pub spec fn Codebook.is_of_letters(self) -> Bool {
  every spelling, reading in @readings {
    reading.size == 1
      and every other, same in @readings { same != reading or other.size == spelling.size }
  }
}
