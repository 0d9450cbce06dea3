// How each letter is spelled in the other alphabet.

import ./capitals
import ./problems { RepeatedLetter }

pub type Alphabet { pub readonly spellings: Map<Char, List<Char>> }

pub fn Alphabet.new(rows: [(Char, Str)], keep: Str) -> Alphabet fails RepeatedLetter {
  var alphabet = Alphabet { spellings: Map() }
  for (letter, replacement) in rows { alphabet.add_row(letter, replacement.char_list()) }
  for letter in keep.chars { alphabet.add_row(letter, [letter]) }
  for (letter, replacement) in rows { alphabet.add_capital(letter, replacement.char_list()) }
  alphabet
}

fn Alphabet.add_row(edit self, letter: Char, take spelling: List<Char>) fails RepeatedLetter {
  if @spellings.get(letter) is some(earlier) and earlier != spelling {
    fail RepeatedLetter { letter }
  }

  @spellings[letter] = spelling
}

// Adds the capital of a small letter, unless the table gave it a row of its own.
fn Alphabet.add_capital(edit self, letter: Char, spelling: [Char]) {
  capital = capitals.capital_of(letter) else return
  capitalized = capitals.capitalized(spelling) else return
  if not @covers(capital) { @spellings[capital] = capitalized }
}

pub fn Alphabet.covers(self, letter: Char) -> Bool { @spellings.has(letter) }

// Returns each letter's spelling. The letters have to be covered.
pub fn Alphabet.spell_each(self, letters: [Char]) -> List<[Char]> {
  List.filled_by(letters.size, at => @spellings[letters[at]][..])
}

pub fn Alphabet.spell(self, letters: [Char]) -> List<Char> {
  @spell_each(letters).flat_map(spelling => spelling)
}
