// What claims can say of an alphabet, and of the text that it writes.

part of alphabet

// The alphabet covers just the letters that the rows do, and spells each as they say.
pub spec fn Alphabet.has_usual_spellings(self, rows: [(Char, Str)], keep: Str) -> Bool {
  every letter: Char { @spellings.get(letter) == usual(rows, keep, letter) }
}

pub spec fn Alphabet.has_all_caps_spellings(self, rows: [(Char, Str)], keep: Str) -> Bool {
  every letter: Char { @all_caps.get(letter) == in_all_caps(rows, keep, letter) }
}

// The alphabet covers just the letters that have a row or are kept, and spells each as listed.
pub spec fn Alphabet.has_listed_spellings(self, rows: [(Char, Str)], keep: Str) -> Bool {
  every letter: Char { @spellings.get(letter) == listed(rows, keep, letter) }
}

pub spec fn Alphabet.is_of_kind(self, rows: [(Char, Str)], keep: Str, kind: Kind) -> Bool {
  match kind {
    :as_listed => @has_listed_spellings(rows, keep) and @all_caps.is_empty()
    :without_all_caps => @has_usual_spellings(rows, keep) and @all_caps.is_empty()
    :with_all_caps => @has_usual_spellings(rows, keep) and @has_all_caps_spellings(rows, keep)
  }
}

pub spec fn is_in_order(spellings: Map<Char, List<Char>>) -> Bool {
  opaque

  spellings.entry_list().strictly_sorted((a, b) => rank(a.key) < rank(b.key))
}

// These are all of the alphabet's pieces, and no others.
pub spec fn Alphabet.has_pieces(self, pieces: Pieces) -> Bool {
  every piece: Piece {
    pieces.all.has(piece) == @spells(piece.letter, piece.spelling)
  }
}

// This is one of the letter's spellings, whatever is beside it.
pub spec fn Alphabet.spells(self, letter: Char, spelling: [Char]) -> Bool {
  @spellings.get(letter) == spelling or @all_caps.get(letter) == spelling
}

// No spelling is empty, or shared by two letters.
pub spec fn Alphabet.has_distinct_spellings(self) -> Bool {
  (every letter, spelling in @spellings { @is_own(letter, spelling) })
    and every letter, spelling in @all_caps { @is_own(letter, spelling) }
}

pub spec fn Alphabet.is_own(self, letter: Char, spelling: [Char]) -> Bool {
  spelling.size > 0 and every other: Char { other == letter or not @spells(other, spelling) }
}

// Some spelling has this character in it.
pub spec fn Alphabet.has_character(self, character: Char) -> Bool {
  (any _, spelling in @spellings { spelling.has(character) })
    or any _, spelling in @all_caps { spelling.has(character) }
}

// How the letter at this position is spelled, given those beside it.
pub spec fn Alphabet.written_at(self, letters: [Char], at: Int) -> [Char] {
  letter = letters.get(at) else return []
  if @all_caps.has(letter) and is_in_word_of_capitals(letters, at) { return @all_caps[letter] }
  if @spellings.has(letter) { @spellings[letter] } else { [] }
}

pub spec fn Alphabet.written_each(self, letters: [Char]) -> [[Char]] {
  range_list(0, letters.size).map(at => @written_at(letters, at))
}

pub spec fn Alphabet.written(self, letters: [Char]) -> [Char] {
  @written_each(letters).flat_map(spelling => spelling)
}
