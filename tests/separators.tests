import translit { Ambiguity, Missing, SeparatorInUse, Table, Unreadable }
import ./helpers { expect_stored }
import ./samples { Code, digits, numbered, replacements_of, russian, separate_slowly, texts_of }

test "letters that would run together are separated" {
  (source, output) = each(
    ("сходство", "s·hodstvo"),
    ("детство", "det·stvo"),
    ("Веснушчатый", "Vesnush·chatyj"),
    ("Сход", "S·hod"),
    ("выучка", "vy·uchka"),
  )

  converter = Table(russian).reversible(separator: '·')
  expect_stored(converter, source, output)
}

test "a long replacement is read whole" {
  converter = Table(russian, keep: " ").reversible(separator: '·')
  expect_stored(converter, "Щукин шьёт цепь", "Shchukin sh'yot tsep'")
}

test "replacements that overlap are separated either way round" {
  converter = Table(russian).reversible(separator: '·')
  expect converter.convert("тш") == "t·sh"
  expect converter.convert("цх") == "ts·h"
}

test "a match that leads nowhere needs no separator" {
  // In "tsh", "ts" would leave an "h", which this table can't read.
  converter = Table([('т', "t"), ('с', "s"), ('ц', "ts"), ('ш', "sh")]).reversible(separator: '·')
  expect converter.convert("тш") == "tsh"
  expect converter.convert("тс") == "t·s"
}

test "a separator can't make up for a shared or an empty replacement" {
  expect Table([('е', "e"), ('э', "e")]).reversible(separator: '·') fails Ambiguity {
    first: "е",
    second: "э",
    output: "e",
  }

  expect Table([('ь', "")]).reversible(separator: '·') fails Ambiguity {
    first: "ь",
    second: "",
    output: "",
  }
}

test "a separator can't be part of a replacement" {
  (separator, replacement) = each(('\'', "'"), ('c', "ch"), ('-', "-"), ('Z', "Zh"))
  expect Table(russian, keep: "-").reversible(separator) fails SeparatorInUse(found)
    and found == SeparatorInUse { separator, replacement }
}

test "a separator in the source is an ordinary letter, which needs a row" {
  expect Table(russian).reversible(separator: '·').convert("с·х") fails Missing { .. }

  converter = Table(russian + [('·', "*")]).reversible(separator: '·')
  expect converter.restore(converter.convert("с·сх")) == "с·сх"
}

test "a needless separator is skipped, but not one inside a replacement" {
  converter = Table(russian).reversible(separator: '·')
  expect converter.restore("·d··a·") == "да"
  expect converter.restore("dac·ha") fails Unreadable { position: 2, is_passage: false }
}

test "text that has several readings is read by the longest replacement first" {
  rows: List<(Char, Str)> = [('с', "s"), ('х', "h"), ('ш', "sh"), ('т', "t"), ('ц', "ts")]
  (text, source) = each(("tsh", "цх"), ("t·sh", "тш"), ("t·s·h", "тсх"))
  expect Table(rows).reversible(separator: '·').restore(text) == source
}

test "separators go just where some reading runs across, and the text reads back" (code: Code) {
  replacements = Set.of(replacements_of(code)).keys()
  converter = numbered(replacements).reversible(separator: '-')
  for source in texts_of(digits[..replacements.size], 3) {
    output = converter.convert(source)
    pieces = source.bytes.map(digit => replacements[digit - '0'])
    expect output == separate_slowly(replacements, pieces)
    expect converter.restore(output) == source
  }
}
