// Tables that use capitals as extra letters, and so derive none.

import translit { Ambiguity, Missing, RepeatedLetter, Reversible, Table, Unreadable }
import ./helpers { expect_stored, places }

const harvard_kyoto: List<(Char, Str)> = [
  ('a', "a"),
  ('ā', "A"),
  ('m', "m"),
  ('n', "n"),
  ('ṇ', "N"),
  ('r', "r"),
  ('y', "y"),
]

const cyrillic: List<(Char, Str)> = [
  ('с', "s"),
  ('ш', "S"),
  ('з', "z"),
  ('х', "h"),
  ('ж', "zh"),
  ('Ж', "Zh"),
  ('у', "u"),
  ('У', "U"),
  ('ь', "ʹ"),
]

fn separated() -> Reversible {
  Table(cyrillic, derive_capitals: false).reversible(separator: '·')
}

test "a scheme that uses capitals as extra letters is accepted" {
  table = Table(harvard_kyoto, derive_capitals: false)
  expect table.ambiguity() is none
  expect_stored(table.reversible(), "rāmāyaṇa", "rAmAyaNa")
}

test "a scheme that uses capitals as extra letters is ambiguous if capitals are derived" {
  expect Table(harvard_kyoto).ambiguity() == Ambiguity { first: "ā", second: "A", output: "A" }
}

test "a capital that has no row is missing, both ways" {
  converter = Table(harvard_kyoto, derive_capitals: false).reversible()
  expect converter.convert("Rāma") fails missing and places(missing) == "R at 0"
  expect converter.restore("RAma") fails Missing(missing) and places(missing) == "R at 0"
  expect separated().convert("сС") fails missing and places(missing) == "С at 1"
}

test "a table with no derived capitals separates letters that would run together" {
  expect_stored(separated(), "шс", "Ss")
  expect_stored(separated(), "зх", "z·h")
}

test "a capital is always written as its row says" {
  table = Table(cyrillic, all_caps: each(true, false), derive_capitals: false)
  converter = table.reversible(separator: '·')
  expect_stored(converter, "ЖУ", "ZhU")
  expect converter.restore("ZHU") fails Missing(missing) and places(missing) == "H at 1"
}

test "a capital that has no row can be foreign, or a sign's" {
  expect_stored(separated().with_foreign("С", '{', '}'), "сС", `s{С}`)
  expect_stored(separated().with_sign_capitals(), "УЬ", "Uʹ")
}

test "a letter that's replaced with itself doesn't make its capital plain" {
  converter = Table(harvard_kyoto, derive_capitals: false).reversible().with_foreign("R", '<', '>')
  expect_stored(converter, "RaRā", "<RaR>A")
  expect converter.restore("<RA>") fails Unreadable { position: 0, is_passage: true }
}

test "rows and kept characters that really clash are still refused" {
  expect Table(harvard_kyoto, keep: "A", derive_capitals: false)
    .reversible(separator: '·') fails Ambiguity { first: "ā", second: "A", output: "A" }
  expect Table(harvard_kyoto, keep: "ā", derive_capitals: false) fails RepeatedLetter {
    letter: 'ā',
  }
}
