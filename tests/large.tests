import translit { Table }
import ./helpers { expect_stored }
import ./samples { catalog, russian }

test "a long text reads back" {
  converter = Table(russian, keep: " ,").reversible(separator: '·')
  text = "Сход, ЩУКА, детство ".repeat(5_000)
  output = converter.convert(text)
  expect output == "S·hod, SHCHUKA, det·stvo ".repeat(5_000)
  expect converter.restore(output) == text
}

test "a table of a thousand ideographs is checked, and reads back" {
  letters = List.filled_by(1_000, i => Char.of(u32(0x4e00 + i)) else panic("it's an ideograph"))
  replacements = List.filled_by(letters.size, i => "#{i}")
  converter =
    Table(List.filled_by(letters.size, i => (letters[i], replacements[i][..]))).reversible()
  text = Text.from_chars(letters)
  expect converter.convert(text) == replacements.join("")
  expect converter.restore(replacements.join("")) == text
}

test "a table of thousands of rows is searched past its false clash" {
  letters = List.filled_by(5_000, i => Char.of(u32(0x4e00 + i)) else panic("it's an ideograph"))
  replacements = List.filled_by(letters.size, i => "#{i};")
  rows = List.filled_by(letters.size, i => (letters[i], replacements[i][..]))
  (replacement, output) = each(("#17;SH#4999;", "ShSh"), ("#17;SHSH#4999;", "SHSH"))
  table = Table(rows + [('ш', "sh"), ('§', "aSHa"), ('¤', replacement)], keep: "a")
  expect table.convert_one_way("ШШ") == output
}

test "a capital looks past a long run of apostrophes and marks" {
  marks = "'\u{301}".repeat(50_000)
  converter = Table([('ш', "sh")], keep: "'\u{301}").reversible()
  expect converter.convert("Ш{marks}Ш") == "SH{marks}SH"
}

test "a text of many passages, and one of a long passage, read back" {
  (source, output) = each(
    ("Сход I, ".repeat(20_000), `S·hod {I}, `.repeat(20_000)),
    ("a" + " ".repeat(100_000) + "b", "\{a" + " ".repeat(100_000) + "b}"),
  )

  expect catalog().convert(source) == output
  expect catalog().restore(output) == source
}

test "many passages in one long run of marks are listed" {
  converter = Table([('ш', "sh"), ('\u{301}', "^")]).reversible().with_foreign("'", '<', '>')
  passages = converter.passages("'\u{301}".repeat(100_000) + "ш")
  expect passages.size == 100_000 and passages.all(passage => passage.is_attached)
}

test "a long run of signs takes its case from the letters at its ends" {
  converter = Table([('ш', "sh"), ('ь', "'")]).reversible().with_sign_capitals()
  ticks = "'".repeat(100_000)
  (source, output) = each(
    ("Ш" + "Ь".repeat(100_000) + "Ш", "SH{ticks}SH"),
    ("Ш" + "ь".repeat(100_000) + "ш", "Sh{ticks}sh"),
  )

  expect_stored(converter, source, output)
}
