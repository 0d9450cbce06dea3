import translit { Missing, MissingCharacter, Passage, Table }
import ./samples { catalog, catalog_table }

test "a Latin letter mistyped in a word is attached, and a numeral after a space isn't" {
  expect catalog().passages("Т\u{6f}лстой и Пётр I") == [
    Passage { position: 1, text: "o", is_attached: true },
    Passage { position: 15, text: "I", is_attached: false },
  ]
}

test "a mistyped word of one letter isn't attached" {
  converter = Table([('д', "d"), ('а', "a"), ('м', "m"), ('с', "s")], keep: " ")
    .reversible()
    .with_foreign("\u{63}", '{', '}')
  expect converter.convert("Дама \u{63}") == `Dama {c}`
  expect converter.passages("Дама \u{63}")
    == [Passage { position: 5, text: "c", is_attached: false }]
  expect converter.passages("Дама\u{63}") == [Passage { position: 4, text: "c", is_attached: true }]
}

test "a passage is attached by a letter on either side, past apostrophes and marks" {
  (source, position, text, is_attached) = each(
    ("Web-сайт", 0, "Web", false),
    ("Д'Artagnan", 2, "Artagnan", true),
    ("Tолстой", 0, "T", true),
    ("о\u{301}'x", 3, "x", true),
    ("x''\u{301}о", 0, "x", true),
    ("e\u{301}о", 0, "e\u{301}", true),
    ("1'x'№", 2, "x", false),
    ("'x'", 1, "x", false),
  )

  expect catalog().passages(source) == [Passage { position, text, is_attached }]
}

test "a kept letter attaches a passage too" {
  converter = Table([('в', "v")], keep: "X").reversible().with_foreign("XVв", '{', '}')
  expect converter.passages("XVXVXВв") == [Passage { position: 1, text: "VXV", is_attached: true }]
}

test "a letter need have no case, but the apostrophe that Unicode calls a letter isn't one" {
  converter = Table([('中', "z")], keep: "ʼ").reversible().with_foreign("q", '<', '>')
  expect converter.passages("中q") == [Passage { position: 1, text: "q", is_attached: true }]
  expect converter.passages("ʼqʼ") == [Passage { position: 1, text: "q", is_attached: false }]
}

test "the letter that attaches a passage may be in another" {
  converter = Table([('\'', "`")]).reversible().with_foreign("ab", '<', '>')
  expect converter.passages("a'b") == [
    Passage { position: 0, text: "a", is_attached: true },
    Passage { position: 2, text: "b", is_attached: true },
  ]
}

test "a source with no foreign characters has no passages" {
  expect catalog().passages("Пётр").is_empty()
  expect catalog_table().reversible(separator: '·').passages("Пётр").is_empty()
}

test "listing fails just as converting would" {
  expect catalog().passages(`Пётр I {β}`) fails Missing { characters }
    and characters == [
      MissingCharacter { character: '{', position: 7 },
      MissingCharacter { character: 'β', position: 8 },
      MissingCharacter { character: '}', position: 9 },
    ]

  expect catalog_table().reversible(separator: '·').passages("Пётр I") fails Missing { characters }
    and characters == [MissingCharacter { character: 'I', position: 5 }]
}
