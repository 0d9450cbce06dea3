// Signs are small letters, such as ь, whose replacements can't show a capital. A sign and its
// capital are written alike, so the characters around them have to say which of the two it is.

import unicode
import ./alphabet { Alphabet }
import ./capitals

pub type Signs { pub readonly small: Set<Char> = Set(), pub readonly capitals: Set<Char> = Set() }

// A converter that hasn't been asked has no signs.
pub fn Signs.empty() -> Signs { Signs {} }

pub fn Signs.of(alphabet: Alphabet) -> Signs {
  small = alphabet.spellings.keys().filter(letter => is_sign(alphabet, letter))
  Signs { small: Set.of(small), capitals: Set.of(small.map(unicode.upper_char)) }
}

fn is_sign(alphabet: Alphabet, letter: Char) -> Bool {
  spelling = alphabet.spellings.get(letter) else return false
  capital = capitals.capital_of(letter) else return false
  not spelling.any(capitals.has_case) and not alphabet.covers(capital)
}

pub fn Signs.is_empty(self) -> Bool { @small.is_empty() }

// Returns true for a sign or a sign's capital.
pub fn Signs.has(self, letter: Char) -> Bool { @small.has(letter) or @capitals.has(letter) }

fn Signs.is_neighbor(self, c: Char) -> Bool { capitals.is_neighbor(c) and not @has(c) }

// Makes each sign a capital if it's among capitals, and small if it isn't.
pub fn Signs.recase(self, letters: [Char]) -> List<Char> {
  // Looking outward from each sign could cross the same long run of signs again and again.
  neighbors = letters.filter(c => @is_neighbor(c))
  var output = List<Char>(), passed: Size = 0
  for letter in letters {
    if @has(letter) {
      follows_capital = neighbors.get(passed - 1) is some(previous) and unicode.is_upper(previous)
      precedes_small = neighbors.get(passed) is some(next) and unicode.is_lower(next)
      sign = if @capitals.has(letter) { unicode.lower_char(letter) } else { letter }
      output.push(
        if follows_capital and not precedes_small { unicode.upper_char(sign) } else { sign }
      )
    } else {
      output.push(letter)
      if capitals.is_neighbor(letter) { passed += 1 }
    }
  }

  output
}
