// Signs are small letters, such as ь, whose replacements can't show a capital. A sign and its
// capital are written alike, so the characters around them have to say which of the two it is.

import unicode
import ./alphabet { Alphabet }
import ./capitals
import ./definitions/rules { is_capital_of }
import ./definitions/sign_rules {
  are_signs_of, is_misplaced, is_sign_in, recased, sign_neighbors_in,
}
import ./proofs/sign_cases

pub type Signs {
  pub readonly small_letters: Set<Char> = Set(),
  pub readonly capital_letters: Set<Char> = Set(),
}
  claim every sign in @small_letters {
    is_capital_of(unicode.upper_char(sign), sign) and not @capital_letters.has(sign)
  }
  claim every capital in @capital_letters {
    is_capital_of(capital, unicode.lower_char(capital))
      and @small_letters.has(unicode.lower_char(capital))
  }

// A converter that hasn't been asked has no signs.
pub fn Signs.empty() -> Signs { Signs {} }

pub fn Signs.of(alphabet: Alphabet) -> Signs {
  claim are_signs_of(result, alphabet)

  small = alphabet.spellings.keys().filter(letter => is_sign(alphabet, letter))

  // This step shortens the search for the proof.
  prove every sign in small {
    alphabet.covers(sign) and not alphabet.covers(unicode.upper_char(sign))
  }

  Signs { small_letters: Set.of(small), capital_letters: Set.of(small.map(unicode.upper_char)) }
}

fn is_sign(alphabet: Alphabet, letter: Char) -> Bool {
  claim result == is_sign_in(alphabet, letter)

  spelling = alphabet.spellings.get(letter) else return false
  capital = capitals.capital_of(letter) else return false
  not spelling.any(capitals.has_case) and not alphabet.covers(capital)
}

pub fn Signs.is_empty(self) -> Bool { @small_letters.is_empty() }

// Returns true for a sign or a sign's capital.
pub fn Signs.has(self, letter: Char) -> Bool {
  @small_letters.has(letter) or @capital_letters.has(letter)
}

// A sign looks past what a capital does, and past other signs and their capitals too.
fn Signs.is_sign_neighbor(self, c: Char) -> Bool { capitals.is_neighbor(c) and not @has(c) }

// For each letter, returns whether it's a small sign among capitals, or a sign's capital anywhere
// else. With no signs the list is left empty, which saves most converters these passes.
pub fn Signs.misplaced(self, letters: [Char]) -> List<Bool> {
  claim result.size <= letters.size
  claim every at in 0..letters.size { (result.get(at) == true) == is_misplaced(self, letters, at) }

  if @is_empty() { return [] }

  // Looking outward from each sign could cross the same long run of signs again and again.
  neighbors = letters.filter(c => @is_sign_neighbor(c))
  prove neighbors == sign_neighbors_in(self, letters)
  var misplaced = List.filled(letters.size, false), passed: Size = 0
  for at, letter in letters {
    invariant passed == sign_neighbors_in(self, letters[..at]).size
    invariant misplaced.size == letters.size
      and every i in 0..letters.size { misplaced[i] == (i < at and is_misplaced(self, letters, i)) }

    proof sign_cases.sign_neighbors_around(self, letters, at)
    if @has(letter) {
      follows_capital = neighbors.get(passed - 1) is some(previous) and unicode.is_upper(previous)
      precedes_small = neighbors.get(passed) is some(next) and unicode.is_lower(next)
      misplaced[at] = (follows_capital and not precedes_small) != @capital_letters.has(letter)
    } else if capitals.is_neighbor(letter) {
      passed += 1
    }
  }

  misplaced
}

// Makes each sign a capital if it's among capitals, and small if it isn't.
pub fn Signs.recase(self, take letters: List<Char>) -> List<Char> {
  claim result == recased(self, old letters)

  for at, is_wrong in @misplaced(letters) {
    invariant letters.size == (old letters).size and every i in 0..letters.size {
      letters[i] == if i < at { recased(self, old letters)[i] } else { (old letters)[i] }
    }

    if is_wrong { letters[at] = @in_other_case(letters[at]) }
  }

  letters
}

fn Signs.in_other_case(self, sign: Char) -> Char {
  if @capital_letters.has(sign) { unicode.lower_char(sign) } else { unicode.upper_char(sign) }
}
