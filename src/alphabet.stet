// How each letter is spelled in the other alphabet.

import ./problems { RepeatedLetter }

pub type Alphabet { spellings: Map<Char, List<Char>> }

pub fn Alphabet.new(rows: [(Char, Str)], keep: Str) -> Alphabet fails RepeatedLetter {
  var alphabet = Alphabet { spellings: Map() }
  for (letter, replacement) in rows { alphabet.add_row(letter, replacement.char_list()) }
  for letter in keep.chars { alphabet.add_row(letter, [letter]) }
  alphabet
}

fn Alphabet.add_row(edit self, letter: Char, take spelling: List<Char>) fails RepeatedLetter {
  if @spellings.get(letter) is some(earlier) and earlier != spelling {
    fail RepeatedLetter { letter }
  }

  @spellings[letter] = spelling
}

pub fn Alphabet.covers(self, letter: Char) -> Bool { @spellings.has(letter) }

// The letters have to be covered.
pub fn Alphabet.spell(self, letters: [Char]) -> List<Char> {
  letters.flat_map(letter => @spellings[letter])
}
