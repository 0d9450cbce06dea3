// When a table writes "ZH" in a word of capitals, and when it does without.

import translit { Ambiguity, Missing, Table }
import ./helpers { expect_collision, expect_stored }
import ./samples { russian }

const a_to_z = "ABCDEFGHIJKLMNOPQRSTUVWXYZ"

// The table shows a pair that really collides, and is refused with it if there's no separator.
fn expect_real_ambiguity(table: Table) {
  found = table.ambiguity() else panic("the table has no ambiguity")
  expect_collision(table, found)
  expect table.reversible() fails Ambiguity(refusal) and refusal == found
}

test "a table whose shortest clash is false keeps its all caps if another is real" {
  table = Table([('ü', "ue")], keep: a_to_z)
  (source, output) = each(("MÜLLER", "MUELLER"), ("MUELLER", "MU·ELLER"), ("Ü", "Ue"))
  converter = table.reversible(separator: '·')
  expect_stored(converter, source, output)
  expect_real_ambiguity(table)
}

test "one letter's false clash doesn't cost the others their all caps" {
  table = Table([('ш', "sh"), ('ж', "zh"), ('з', "z"), ('у', "u"), ('к', "k")], keep: "SH")
  (source, output) = each(("ЖУК", "ZHUK"), ("ЗHУК", "Z·HUK"))
  converter = table.reversible(separator: '·')
  expect_stored(converter, source, output)
}

test "no separator makes up for an all-caps spelling that another letter has" {
  table = Table([('ш', "sh"), ('§', "SH")])
  expect_real_ambiguity(table)
  expect table.reversible(separator: '·') fails Ambiguity(found) and table.ambiguity() == found
}

test "a table keeps its all caps however long the texts that collide" {
  filler = each("-", "'", "-a-").repeat(300)
  table = Table([('ш', "sh"), ('§', "aSHa"), ('¤', "{filler}SH''SH{filler}")], keep: "a-'")
  expect table.convert_one_way("ШШ") == "SHSH"
  expect_real_ambiguity(table)
}

test "the first clash is shown if it's real, and another pair if an apostrophe makes it false" {
  rows: List<(Char, Str)> = [('а', "a"), ('ш', "sh")]
  expect Table(rows + [('§', "A-Sh")], keep: "-").ambiguity()
    == Ambiguity { first: "§", second: "А-Ш", output: "A-Sh" }
  expect Table(rows + [('§', "A'Sh")], keep: "'").ambiguity()
    == Ambiguity { first: "А'Ша", second: "§а", output: "A'Sha" }
}

test "a table with only false clashes does without all caps" {
  // A capital is never written in all caps before a small letter, or where it stands alone.
  (replacement, keep) = each(("aSHa", ""), ("aSH''SHa", "'"), ("-'SH'-", "-'"))
  table = Table([('а', "a"), ('ш', "sh"), ('§', replacement)], keep)
  expect table.ambiguity() is none
  expect table.reversible().convert("ША") == "ShA"
  expect table.reversible().restore("ShA") == "ША"
}

test "a table that does without all caps has the ambiguities of that way of writing" {
  expect Table([('а', "a"), ('ш', "sh"), ('§', "ShA")]).ambiguity()
    == Ambiguity { first: "§", second: "ША", output: "ShA" }
}

test "two spare rows that collide give a table back its all caps, to read its stored text" {
  rows: List<(Char, Str)> = [('ш', "sh"), ('§', "-Sh'Sh-")]
  expect Table(rows, keep: "-'").convert_one_way("ШШ") == "ShSh"

  table = Table(rows + [('①', "#"), ('②', "##")], keep: "-'")
  expect table.reversible(separator: '·').restore("SHSH-·Sh·'·Sh·-") == "ШШ-Ш'Ш-"
}

test "a table that's made with no all caps may need no separator" {
  table = Table([('ü', "ue")], keep: a_to_z, all_caps: false)
  expect table.ambiguity() is none

  (source, output) = each(("MÜLLER", "MUeLLER"), ("MUELLER", "MUELLER"))
  converter = table.reversible(separator: each(none, some('·')))
  expect_stored(converter, source, output)
}

test "with no all caps, another letter may have the all-caps spelling" {
  table = Table([('ш', "sh"), ('§', "SH")], all_caps: false)
  converter = table.reversible(separator: each(none, some('·')))
  expect_stored(converter, "ШШ§", "ShShSH")
}

test "a table with no clash can be made with no all caps, and then doesn't read them" {
  converter = Table([('ш', "sh")], all_caps: false).reversible()
  expect converter.convert("ШШ") == "ShSh"
  expect converter.restore("SHSH") fails Missing { .. }
}

test "a table with no all caps can still be ambiguous" {
  table = Table(russian, all_caps: false)
  expect table.ambiguity() == Ambiguity { first: "ж", second: "зх", output: "zh" }
  expect table.reversible(separator: '·').convert("ЖСХСх") == "ZhSHS·h"
}
