// Which brackets and separators a converter can have beside its foreign characters.

import translit { Ambiguity, Conflict, ConflictReason, Reversible, SeparatorInUse, Table }
import ./samples { catalog, catalog_table, latin }

test "a bracket can't be the separator, foreign, or part of a replacement" {
  (character, reason) = each(
    ('-', ConflictReason.bracket_in_replacement),
    ('#', ConflictReason.bracket_in_replacement),
    ('Ë', ConflictReason.bracket_in_replacement),
    ('·', ConflictReason.bracket_is_separator),
    ('w', ConflictReason.bracket_is_foreign),
  )

  expect catalog(opening: character) fails Conflict(found)
    and found == Conflict { character, reason }
  expect catalog(closing: character) fails Conflict(found)
    and found == Conflict { character, reason }
}

test "the separator can't be foreign" {
  expect catalog_table().reversible(separator: 'q').with_foreign(latin, '{', '}') fails Conflict {
    character: 'q',
    reason: :separator_is_foreign,
  }
}

test "a table that's ambiguous without a separator gives no converter to add brackets to" {
  expect catalog_table().reversible() fails Ambiguity { first: "ш", second: "сх", output: "sh" }
}

test "an all-caps spelling counts as a replacement, if the table has all caps" {
  expect Table([('ш', "sh")]).reversible().with_foreign("q", 'H', '}') fails Conflict {
    character: 'H',
    reason: :bracket_in_replacement,
  }

  _ = Table([('ш', "sh")], all_caps: false).reversible().with_foreign("q", 'H', '}')
}

test "a listed character that has a row isn't foreign, so it can be a bracket or the separator" {
  table = Table([('<', "l"), ('·', "*")])
  converter = table.reversible(separator: '·').with_foreign("<·q", '<', '>')
  expect converter.convert("<·") == "l*"
}

test "the message names the first character at fault, and says why" {
  (separator, opening, closing, message) = each(
    ('q', 'q', '-', `the bracket "q" (U+0071) is the separator`),
    ('q', 'a', '-', `the bracket "a" (U+0061) is a foreign character`),
    ('q', '<', '-', `the bracket "-" (U+002D) is part of a replacement`),
    ('q', '<', '>', `the separator "q" (U+0071) is a foreign character`),
  )

  converter = catalog_table().reversible(separator)
  expect converter.with_foreign(latin, opening, closing) fails found and "{found}" == message
}

// This wouldn't compile if `reversible` had gained a failure.
fn older_caller(table: Table) -> Reversible fails Ambiguity | SeparatorInUse {
  table.reversible('·')
}

test "a program that lists the failures of `reversible` needs no change" {
  expect older_caller(catalog_table()).convert("сх") == "s·h"
}
