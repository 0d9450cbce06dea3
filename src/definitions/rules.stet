// What a user's rows mean, for claims to use. None of this runs, and it calls none of the package's
// code, so that a slip there can't change it too.

import unicode

pub spec fn characters_of(text: Str) -> [Char] { text.chars.remaining() }

// A row gives the letter this replacement, or else the letter is kept and this is itself.
pub spec fn lists(rows: [(Char, Str)], keep: Str, letter: Char, spelling: [Char]) -> Bool {
  (any row in rows { row.0 == letter and characters_of(row.1) == spelling })
    or (characters_of(keep).has(letter) and spelling == [letter])
}

// The letter is given two different replacements.
pub spec fn is_repeated(rows: [(Char, Str)], keep: Str, letter: Char) -> Bool {
  any row in rows {
    row.0 == letter and listed(rows, keep, letter) != characters_of(row.1)
  }
}

pub spec fn replacement_in(rows: [(Char, Str)], letter: Char) -> [Char]? {
  at = try rows.find_where(row => row.0 == letter)
  characters_of(rows[at].1)
}

// What the table itself says of a letter.
pub spec fn listed(rows: [(Char, Str)], keep: Str, letter: Char) -> [Char]? {
  if characters_of(keep).has(letter) { [letter] } else { replacement_in(rows, letter) }
}

// The two are each other's only pair.
pub spec fn is_capital_of(capital: Char, small: Char) -> Bool {
  capital != small and unicode.upper_char(small) == capital and unicode.lower_char(capital) == small
}

spec fn can_be_capitalized(c: Char) -> Bool {
  not unicode.is_upper(c) and unicode.title_char(c) != c
}

// It's a capital already, or a small letter that has none.
spec fn blocks_capital(c: Char) -> Bool {
  not can_be_capitalized(c)
    and (unicode.is_upper(c) or unicode.category(c) is :lowercase_letter | :titlecase_letter)
}

pub spec fn has_case(c: Char) -> Bool { can_be_capitalized(c) or blocks_capital(c) }

// The spelling with a capital on its first character that has case, if that one can take it.
pub spec fn with_capital(spelling: [Char]) -> [Char]? {
  at = try spelling.find_where(c => can_be_capitalized(c) or blocks_capital(c))
  if blocks_capital(spelling[at]) { return none }
  spelling.with_item_at(at, unicode.title_char(spelling[at]))
}

// The replacement in the row of this capital's small letter.
pub spec fn small_spelling(rows: [(Char, Str)], capital: Char) -> [Char]? {
  small = unicode.lower_char(capital)
  if is_capital_of(capital, small) { replacement_in(rows, small) } else { none }
}

// How a letter is spelled outside a word of capitals, or none if the table doesn't cover it.
pub spec fn usual(rows: [(Char, Str)], keep: Str, letter: Char) -> [Char]? {
  if listed(rows, keep, letter) is some(own) { return own }
  with_capital(try small_spelling(rows, letter))
}

// How a capital is spelled in a word of capitals, or none if that's as usual.
pub spec fn in_all_caps(rows: [(Char, Str)], keep: Str, letter: Char) -> [Char]? {
  small = try small_spelling(rows, letter)
  capitalized = try with_capital(small)
  all_caps = small.map(c => unicode.upper_char(c))
  if usual(rows, keep, letter) == capitalized and all_caps != capitalized { all_caps } else { none }
}

pub spec fn is_combining(c: Char) -> Bool {
  unicode.category(c) is :nonspacing_mark | :spacing_mark | :enclosing_mark
}

// An apostrophe or a combining mark, which has no say in how the capitals beside it are spelled.
pub spec fn is_passed_over(c: Char) -> Bool {
  c is '\u{27}' | '\u{2019}' | '\u{2bc}' or is_combining(c)
}

// The characters that aren't passed over.
pub spec fn neighbors_in(letters: [Char]) -> [Char] { letters.filter(c => not is_passed_over(c)) }

// Apostrophes and marks aside, the next character is a capital, or else the previous one is and the
// next isn't a small letter.
pub spec fn is_in_word_of_capitals(letters: [Char], at: Int) -> Bool {
  if not (0 <= at < letters.size) { return false }
  before = neighbors_in(letters[..at])
  after = neighbors_in(letters[at + 1..])
  (after.size > 0 and unicode.is_upper(after[0]))
    or (before.size > 0
      and unicode.is_upper(before[before.size - 1])
      and not (after.size > 0 and unicode.is_lower(after[0])))
}

// What the letter at this position is replaced with.
pub spec fn replacement_at(
  rows: [(Char, Str)],
  keep: Str,
  has_all_caps: Bool,
  letters: [Char],
  at: Int,
) -> [Char] {
  letter = letters.get(at) else return []
  if has_all_caps
      and is_in_word_of_capitals(letters, at)
      and in_all_caps(rows, keep, letter) is some(spelling) {
    return spelling
  }

  usual(rows, keep, letter) else []
}

pub spec fn replaced(
  rows: [(Char, Str)],
  keep: Str,
  has_all_caps: Bool,
  letters: [Char],
) -> [Char] {
  range_list(0, letters.size)
    .map(at => replacement_at(rows, keep, has_all_caps, letters, at))
    .flat_map(spelling => spelling)
}

// The two tables list the same replacements, in any order and however often.
pub spec fn have_same_rows(
  rows: [(Char, Str)],
  keep: Str,
  others: [(Char, Str)],
  other_keep: Str,
) -> Bool {
  (every row in rows { others.has(row) })
    and (every row in others { rows.has(row) })
    and every letter: Char {
      characters_of(keep).has(letter) == characters_of(other_keep).has(letter)
    }
}
