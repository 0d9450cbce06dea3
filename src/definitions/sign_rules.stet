// Which letters are signs, and where their capitals belong, for claims to use. None of this runs.

import unicode
import ../alphabet { Alphabet }
import ../signs { Signs }
import ./rules { has_case, is_capital_of, is_passed_over }

// The letter's replacement has no letter with case, and its own capital isn't covered.
pub spec fn is_sign_in(alphabet: Alphabet, letter: Char) -> Bool {
  capital = unicode.upper_char(letter)
  is_capital_of(capital, letter)
    and not alphabet.covers(capital)
    and alphabet.spellings.get(letter) is some(spelling)
    and every c in spelling { not has_case(c) }
}

pub spec fn is_sign_capital_in(alphabet: Alphabet, letter: Char) -> Bool {
  sign = unicode.lower_char(letter)
  is_capital_of(letter, sign) and is_sign_in(alphabet, sign)
}

pub spec fn are_signs_of(signs: Signs, alphabet: Alphabet) -> Bool {
  (every c: Char { signs.small_letters.has(c) == is_sign_in(alphabet, c) }) and every c: Char {
    signs.capital_letters.has(c) == is_sign_capital_in(alphabet, c)
  }
}

// The characters that aren't apostrophes, marks, signs or their capitals.
pub spec fn sign_neighbors_in(signs: Signs, letters: [Char]) -> [Char] {
  letters.filter(
    c => not (is_passed_over(c) or signs.small_letters.has(c) or signs.capital_letters.has(c))
  )
}

// The neighbor before is a capital, and the one after, if any, isn't a small letter.
pub spec fn is_among_capitals(signs: Signs, letters: [Char], at: Int) -> Bool {
  0 <= at < letters.size
    and (sign_neighbors_in(signs, letters[..at]).last() is some(before)
      and unicode.is_upper(before))
    and not (sign_neighbors_in(signs, letters[at + 1..]).first() is some(after)
      and unicode.is_lower(after))
}

// It's a small sign among capitals, or a sign's capital anywhere else.
pub spec fn is_misplaced(signs: Signs, letters: [Char], at: Int) -> Bool {
  letter = letters.get(at) else return false
  if is_among_capitals(signs, letters, at) {
    signs.small_letters.has(letter)
  } else {
    signs.capital_letters.has(letter)
  }
}

pub spec fn lowered_letter(signs: Signs, letter: Char) -> Char {
  if signs.capital_letters.has(letter) { unicode.lower_char(letter) } else { letter }
}

// The text with each sign's capital made small.
pub spec fn lowered(signs: Signs, letters: [Char]) -> [Char] {
  letters.map(letter => lowered_letter(signs, letter))
}

pub spec fn recased_at(signs: Signs, letters: [Char], at: Int, letter: Char) -> Char {
  small = lowered_letter(signs, letter)
  if signs.small_letters.has(small) and is_among_capitals(signs, letters, at) {
    unicode.upper_char(small)
  } else {
    small
  }
}

// The text with capitals for just those signs that are among capitals.
pub spec fn recased(signs: Signs, letters: [Char]) -> [Char] {
  opaque

  claim result.size == letters.size
  claim every at in 0..letters.size { result[at] == recased_at(signs, letters, at, letters[at]) }
  claim if signs.is_empty() { result == letters }

  range_list(0, letters.size).map(at => recased_at(signs, letters, at, letters[at]))
}
