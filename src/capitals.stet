// Works out the capitals of letters and of their spellings.

import unicode
import ./definitions/rules { is_capital_of, with_capital }

// Returns none unless the two are each other's only pair. So Σ is the capital of σ, and not of ς.
pub fn capital_of(letter: Char) -> Char? {
  claim every other: Char { (result == other) == is_capital_of(other, letter) }

  capital = unicode.upper_char(letter)
  if capital != letter and unicode.lower_char(capital) == letter { capital } else { none }
}

// Turns "zh" into "Zh", and "'e" into "'E". Returns none if the spelling couldn't show a capital,
// because it has no case, or begins with a capital already or with a letter that has none, like ǰ.
pub fn capitalized(spelling: [Char]) -> List<Char>? {
  claim result == with_capital(spelling)

  at = try spelling.find_where(has_case)
  capital = unicode.title_char(spelling[at])
  if unicode.is_upper(spelling[at]) or capital == spelling[at] { return none }
  var result = copy spelling
  result[at] = capital
  result
}

// `unicode.is_lower` would also count marks such as ʰ, which a capital should pass over.
pub fn has_case(c: Char) -> Bool {
  unicode.is_upper(c)
    or unicode.title_char(c) != c
    or unicode.category(c) is :lowercase_letter | :titlecase_letter
}

// What a capital has beside it. The start and the end of a text count as neither.
pub type Case = capital | small | neither

pub fn case_of(c: Char) -> Case {
  if unicode.is_upper(c) { :capital } else if unicode.is_lower(c) { :small } else { :neither }
}

pub fn is_mark(c: Char) -> Bool {
  unicode.category(c) is :nonspacing_mark | :spacing_mark | :enclosing_mark
}

// A capital looks past apostrophes and combining marks for the characters beside it.
pub fn is_neighbor(c: Char) -> Bool { c is not '\'' | '’' | 'ʼ' and not is_mark(c) }

pub fn calls_for_all_caps(follows_capital: Bool, next: Case) -> Bool {
  next is :capital or (follows_capital and next is :neither)
}

// Returns true if the capital at this position is part of a word of capitals. One that stands
// alone, such as an initial, isn't.
pub fn is_in_word_of_capitals(letters: [Char], at: Size) -> Bool {
  proved require at < letters.size
  claim result == rules.is_in_word_of_capitals(letters, at)

  next = letters[at + 1..].first_where(is_neighbor).map(case_of) else :neither

  // The next character usually decides, which saves looking back.
  follows_capital = next is :neither
    and letters[..at].last_where(is_neighbor) is some(previous)
    and unicode.is_upper(previous)
  calls_for_all_caps(follows_capital, next)
}
