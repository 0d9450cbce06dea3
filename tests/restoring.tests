import translit { Ambiguity, Missing, MissingCharacter, Table, Unreadable }
import ./helpers { expect_stored }
import ./samples { Code, digits, numbered, replacements_of, russian, texts_of }

const small: List<(Char, Str)> = [('ж', "zh"), ('з', "z"), ('у', "u"), ('к', "k")]

test "a reversible table converts both ways" {
  converter = Table(small, keep: " ").reversible()
  expect_stored(converter, "Жук Зуз", "Zhuk Zuz")
  expect converter.restore("") == ""
}

test "an ambiguous table is refused, with the pair that shows it" {
  expect Table(russian).reversible() fails Ambiguity { first: "ж", second: "зх", output: "zh" }
}

test "the first letter may depend on the far end of the text" {
  converter = numbered(["a", "ab", "bb"]).reversible()
  expect converter.restore("a" + "b".repeat(1000)) == "0" + "2".repeat(500)
  expect converter.restore("a" + "b".repeat(1001)) == "1" + "2".repeat(500)
}

test "missing characters are reported in both directions" {
  converter = Table(small).reversible()
  expect converter.convert("жуть") fails Missing { characters }
    and characters.map(missing => missing.position) == [2, 3]
  expect converter.restore("zhéz") fails Missing { characters }
    and characters == [MissingCharacter { character: 'é', position: 2 }]
}

test "known characters in an impossible order are reported where reading stops" {
  converter = Table(small).reversible()
  expect converter.restore("hu") fails Unreadable { position: 0, is_passage: false }
  expect converter.restore("zhukhu") fails Unreadable { position: 4, is_passage: false }
  expect numbered(["abc"]).reversible().restore("abcab") fails Unreadable {
    position: 3,
    is_passage: false,
  }
}

test "an accepted table reads back what it writes, and nothing else" (code: Code) {
  table = numbered(replacements_of(code))
  converter = table.reversible() catch Ambiguity(found) {
    expect table.ambiguity() == found
    return
  }

  expect table.ambiguity() is none
  for text in texts_of(digits[..code.size], 3) {
    expect converter.restore(converter.convert(text)) == text
  }

  for text in texts_of("abc", 4) {
    source = converter.restore(text) catch _ { continue }
    expect converter.convert(source) == text
  }
}
