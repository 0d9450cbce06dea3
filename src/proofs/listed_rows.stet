// Why two replacements for a letter are caught, and why the order of the rows makes no difference.

import ../definitions/rules {
  have_same_rows, in_all_caps, is_repeated, listed, lists, replacement_in, usual,
}

pub proof fn two_spellings_are_repeated(
  rows: [(Char, Str)],
  keep: Str,
  letter: Char,
  a: [Char],
  b: [Char],
) {
  require lists(rows, keep, letter, a), lists(rows, keep, letter, b), a != b
  claim is_repeated(rows, keep, letter)
}

pub proof fn order_is_ignored(
  rows: [(Char, Str)],
  keep: Str,
  others: [(Char, Str)],
  other_keep: Str,
) {
  require have_same_rows(rows, keep, others, other_keep)
  require every letter: Char { not is_repeated(rows, keep, letter) }
  claim every letter: Char {
    listed(rows, keep, letter) == listed(others, other_keep, letter)
  }

  claim every letter: Char {
    usual(rows, keep, letter) == usual(others, other_keep, letter)
  }

  claim every letter: Char {
    in_all_caps(rows, keep, letter) == in_all_caps(others, other_keep, letter)
  }

  prove every letter: Char {
    replacement_in(rows, letter) == replacement_in(others, letter)
  }
}
