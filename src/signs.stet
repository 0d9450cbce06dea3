// Signs are small letters, such as ь, whose replacements can't show a capital. A sign and its
// capital are written alike, so the characters around them have to say which of the two it is.

import unicode
import ./alphabet { Alphabet }
import ./capitals
import ./definitions/rules { is_capital_of }
import ./definitions/sign_rules {
  are_signs_of, is_misplaced, is_sign_in, recased, sign_neighbors_in,
}
import ./problems { Missing, MissingCharacter }
import ./proofs/sign_cases

pub type Signs {
  pub readonly small_letters: Set<Char> = Set(),
  pub readonly capital_letters: Set<Char> = Set(),
}
  claim every sign in @small_letters {
    is_capital_of(unicode.upper_char(sign), sign) and not @capital_letters.has(sign)
  }
  claim every capital in @capital_letters {
    is_capital_of(capital, unicode.lower_char(capital))
      and @small_letters.has(unicode.lower_char(capital))
  }

// A converter that hasn't been asked has no signs.
pub fn Signs.empty() -> Signs { Signs {} }

pub fn Signs.of(alphabet: Alphabet) -> Signs {
  claim are_signs_of(result, alphabet)

  small = alphabet.spellings.keys().filter(letter => is_sign(alphabet, letter))

  // This step shortens the search for the proof.
  prove every sign in small {
    alphabet.covers(sign) and not alphabet.covers(unicode.upper_char(sign))
  }

  Signs { small_letters: Set.of(small), capital_letters: Set.of(small.map(unicode.upper_char)) }
}

fn is_sign(alphabet: Alphabet, letter: Char) -> Bool {
  claim result == is_sign_in(alphabet, letter)

  spelling = alphabet.spellings.get(letter) else return false
  capital = capitals.capital_of(letter) else return false
  not spelling.any(capitals.has_case) and not alphabet.covers(capital)
}

pub fn Signs.is_empty(self) -> Bool { @small_letters.is_empty() }

// Returns true for a sign or a sign's capital.
pub fn Signs.has(self, letter: Char) -> Bool {
  @small_letters.has(letter) or @capital_letters.has(letter)
}

// A sign looks past what a capital does, and past other signs and their capitals too.
fn Signs.is_sign_neighbor(self, c: Char) -> Bool { capitals.is_neighbor(c) and not @has(c) }

// Lists each small sign that's among capitals, and each sign's capital that isn't.
pub fn Signs.find_misplaced(self, letters: [Char]) -> Missing {
  claim result.is_exact(letters, (at, _) => not is_misplaced(self, letters, at))
  claim every found in result.characters {
    found.is_small_sign == @small_letters.has(found.character)
  }

  // Most converters have no signs, and needn't pay for the passes below.
  if @is_empty() { return Missing { characters: [] } }

  // Looking outward from each sign could cross the same long run of signs again and again.
  neighbors = letters.filter(c => @is_sign_neighbor(c))
  prove neighbors == sign_neighbors_in(self, letters)
  var characters = List<MissingCharacter>(), passed: Size = 0
  for position, character in letters {
    invariant passed == sign_neighbors_in(self, letters[..position]).size
    invariant characters.map(found => Int(found.position))
      == range_list(0, position).filter(at => is_misplaced(self, letters, at))

    proof sign_cases.sign_neighbors_around(self, letters, position)

    // A character that equals the next neighbor is that neighbor, which saves testing it again.
    if neighbors.get(passed) == character {
      passed += 1
    } else if @has(character) {
      follows_capital = neighbors.get(passed - 1) is some(previous) and unicode.is_upper(previous)
      precedes_small = neighbors.get(passed) is some(next) and unicode.is_lower(next)
      is_small_sign = @small_letters.has(character)
      if is_small_sign == (follows_capital and not precedes_small) {
        characters.push(MissingCharacter { character, position, is_small_sign })
      }
    }
  }

  Missing { characters }
}

// Makes each sign a capital if it's among capitals, and small if it isn't.
pub fn Signs.recase(self, take letters: List<Char>) -> List<Char> {
  claim result == recased(self, old letters)

  misplaced = @find_misplaced(letters).characters
  for done, sign in misplaced {
    invariant letters.size == (old letters).size and every at in 0..letters.size {
      is_done = any found in misplaced[..done] { found.position == at }
      letters[at] == if is_done { recased(self, old letters)[at] } else { (old letters)[at] }
    }

    letters[sign.position] = if sign.is_small_sign {
      unicode.upper_char(sign.character)
    } else {
      unicode.lower_char(sign.character)
    }
  }

  letters
}
