import translit { Missing, MissingCharacter, Table }
import ./helpers { expect_stored }
import ./samples { catalog, catalog_table, latin }

test "a foreign passage is copied between brackets" {
  (source, output) = each(
    ("Пётр I", `Pëtr {I}`),
    ("Пётр И", "Pëtr I"),
    ("XIX-XX век", `{XIX-XX} vek`),
    ("Война и мир = War and Peace, 1869", `Vojna i mir = {War and Peace}, 1869`),
    ("", ""),
  )

  expect_stored(catalog(), source, output)
}

test "a passage ends at the last foreign character that it can reach, and the marks on that" {
  (source, output) = each(
    ("MP3", `{MP}3`),
    ("Opus 5 bis", `{Opus 5 bis}`),
    ("Opus № 5 bis", `{Opus} # 5 {bis}`),
    ("Cafe\u{301} Сход", "\{Cafe\u{301}} S·hod"),
    ("e\u{301}\u{301}1\u{301}", "\{e\u{301}\u{301}}1\u{301}"),
    ("о\u{301}x'", "o\u{301}\{x}'"),
  )

  expect_stored(catalog(), source, output)
}

test "a mark that has a row of its own is left outside the passage" {
  converter = Table([('\u{301}', "^")]).reversible().with_foreign("e", '<', '>')
  expect_stored(converter, "e\u{301}e", "<e>^<e>")
}

test "foreign characters have a say in how a capital is spelled" {
  (source, output) = each(("Яndex", `Ya{ndex}`), ("ЯNDEX", `YA{NDEX}`), ("X'Я", `{X}'YA`))
  expect_stored(catalog(), source, output)
}

test "separators are placed in each stretch alone" {
  (source, output) = each(("сх sh", `s·h {sh}`), ("сqх", `s{q}h`), ("схqсх", `s·h{q}s·h`))
  expect_stored(catalog(), source, output)
}

test "the two brackets may be the same" {
  expect_stored(catalog(opening: '|', closing: '|'), "I и V", "|I| i |V|")
}

test "a character that's neither covered nor foreign is missing, even if it's a bracket" {
  expect catalog().convert(`Пётр I {β}`) fails Missing { characters }
    and characters == [
      MissingCharacter { character: '{', position: 7 },
      MissingCharacter { character: 'β', position: 8 },
      MissingCharacter { character: '}', position: 9 },
    ]
}

test "a bracket in the source can have a row" {
  converter = Table([('<', "("), ('>', ")")]).reversible().with_foreign("q", '<', '>')
  expect_stored(converter, "<q>q", "(<q>)<q>")
}

test "a listed character that the table covers isn't foreign, in whatever order it's listed" {
  converter =
    Table([('в', "v")], keep: "X").reversible().with_foreign(each("XVв", "вVVXв"), '{', '}')
  expect_stored(converter, "XVXVXВв", `X{VXV}XVv`)
}

test "the converter that was given foreign characters is itself unchanged" {
  converter = catalog_table().reversible(separator: '·')
  expect converter.with_foreign(latin, '<', '>').convert("I") == "<I>"
  expect converter.convert("I") fails Missing { .. }
}

test "a second list and its brackets take the place of the first" {
  converter = catalog().with_foreign("β", '<', '>')
  expect_stored(converter, "βи", "<β>i")
  expect converter.convert("I") fails Missing { .. }
}
