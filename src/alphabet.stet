// How each letter is spelled in the other alphabet.

import unicode
import ./capitals
import ./problems { RepeatedLetter }

pub type Alphabet {
  // Small letters come first, so that an ambiguity is shown in those where it can be.
  pub readonly spellings: Map<Char, List<Char>> = Map(),
  // The capitals that are spelled differently in a word of capitals, as "ZH" in place of "Zh".
  pub readonly all_caps: Map<Char, List<Char>> = Map(),
}
  claim every capital, _ in @all_caps { @spellings.has(capital) }

type Row { letter: Char, spelling: List<Char> }

pub fn Alphabet.new(rows: [(Char, Str)], keep: Str) -> Alphabet fails RepeatedLetter {
  given = rows.map(((letter, replacement)) => Row { letter, spelling: replacement.char_list() })
  kept = keep.char_list().map(letter => Row { letter, spelling: [letter] })

  var alphabet = Alphabet {}
  for row in (given + kept).sorted_by(row => unicode.is_upper(row.letter)) { alphabet.add_row(row) }
  for row in given { alphabet.add_capital(row) }
  alphabet
}

fn Alphabet.add_row(edit self, row: Row) fails RepeatedLetter {
  if @spellings.get_or_insert(row.letter, row.spelling) != row.spelling {
    fail RepeatedLetter { letter: row.letter }
  }
}

// Adds the capital of a small letter, unless a row of its own spells it some other way.
fn Alphabet.add_capital(edit self, small: Row) {
  capital = capitals.capital_of(small.letter) else return
  capitalized = capitals.capitalized(small.spelling) else return
  if @spellings.get_or_insert(capital, capitalized) != capitalized { return }

  all_caps = small.spelling.map(unicode.upper_char)
  if all_caps != capitalized { @all_caps[capital] = all_caps }
}

// Spells every capital the same way from now on, whatever is beside it.
pub fn Alphabet.drop_all_caps(edit self) { @all_caps.clear() }

pub fn Alphabet.covers(self, letter: Char) -> Bool { @spellings.has(letter) }

pub fn Alphabet.covers_all(self, letters: [Char]) -> Bool { letters.all(letter => @covers(letter)) }

pub fn Alphabet.spell_each(self, letters: [Char]) -> List<[Char]> {
  proved require @covers_all(letters)
  claim result.size == letters.size
  claim every at in 0..letters.size {
    @spellings.get(letters[at]) == result[at] or @all_caps.get(letters[at]) == result[at]
  }

  List.filled_by(letters.size, at => @spelling_at(letters, at))
}

pub fn Alphabet.spell(self, letters: [Char]) -> List<Char> {
  proved require @covers_all(letters)

  @spell_each(letters).flat_map(spelling => spelling)
}

fn Alphabet.spelling_at(self, letters: [Char], at: Size) -> [Char] {
  proved require at < letters.size and @covers(letters[at])

  if @all_caps.get(letters[at]) is some(spelling) and capitals.is_among_capitals(letters, at) {
    return spelling
  }

  @spellings[letters[at]]
}
