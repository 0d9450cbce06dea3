// Only text that's exactly as the same converter wrote it is sure to come back. These are
// README.md's examples of what becomes of other text.

import translit { Table }
import ./helpers { expect_stored }

const rows: List<(Char, Str)> = [
  ('в', "v"),
  ('с', "s"),
  ('е', "e"),
  ('э', "\u{e8}"),
  ('д', "d"),
  ('т', "t"),
  ('ц', "ts"),
  ('о', "o"),
]

fn table() -> Table { Table(rows, keep: "\u{300}") }

test "text that was written one way, or joined from pieces, can be misread" {
  converter = table().reversible(separator: '·')
  expect_stored(converter, "детство", "det·stvo")

  expect table().convert_one_way("детство") == "detstvo"
  expect converter.convert("дет") + converter.convert("ство") == "detstvo"
  expect converter.restore("detstvo") == "децтво"
}

test "text that was normalized can be misread" {
  converter = table().reversible(separator: '·')
  expect_stored(converter, "все\u{300}", "vse\u{300}")
  expect converter.restore("vs\u{e8}") == "всэ"
}

test "text that was stored before a row was added can be misread" {
  before: List<(Char, Str)> = [('с', "s"), ('х', "h")]
  expect Table(before).reversible(separator: '·').convert("сх") == "sh"
  expect Table(before + [('ш', "sh")]).reversible(separator: '·').restore("sh") == "ш"
}

test "text that was stored before signs' capitals were asked for can be misread" {
  converter = Table([('о', "o"), ('б', "b"), ('ь', "ʹ")]).reversible()
  expect_stored(converter, "ОБь", "OBʹ")
  expect converter.with_sign_capitals().restore("OBʹ") == "ОБЬ"
}
