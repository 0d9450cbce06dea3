// When a table writes "ZH" in a word of capitals, and when it does without.

import translit { Ambiguity, Missing, Table }
import ./samples { russian }

const a_to_z = "ABCDEFGHIJKLMNOPQRSTUVWXYZ"

test "a table that's made with no all caps may need no separator" {
  table = Table([('ü', "ue")], keep: a_to_z, all_caps: false)
  expect table.ambiguity() is none

  (source, output) = each(("MÜLLER", "MUeLLER"), ("MUELLER", "MUELLER"))
  converter = table.reversible(separator: each(none, some('·')))
  expect converter.convert(source) == output
  expect converter.restore(output) == source
}

test "with no all caps, another letter may have the all-caps spelling" {
  table = Table([('ш', "sh"), ('§', "SH")], all_caps: false)
  converter = table.reversible(separator: each(none, some('·')))
  expect converter.convert("ШШ§") == "ShShSH"
  expect converter.restore("ShShSH") == "ШШ§"
}

test "a table with no clash can be made with no all caps, and then doesn't read them" {
  converter = Table([('ш', "sh")], all_caps: false).reversible()
  expect converter.convert("ШШ") == "ShSh"
  expect converter.restore("SHSH") fails Missing { .. }
}

test "a table with no all caps can still be ambiguous" {
  table = Table(russian, all_caps: false)
  expect table.ambiguity() == Ambiguity { first: "ж", second: "зх", output: "zh" }
  expect table.reversible(separator: '·').convert("ЖСХСх") == "ZhSHS·h"
}
