// Long texts and large tables. Code that's quadratic in either runs far past a test's limit.

import random
import translit { Ambiguity, Table }
import ./helpers { expect_stored }
import ./samples { catalog, rows_of, russian }

test "a long text reads back" {
  converter = Table(russian, keep: " ,").reversible(separator: '·')
  text = "Сход, ЩУКА, детство ".repeat(5_000)
  output = converter.convert(text)
  expect output == "S·hod, SHCHUKA, det·stvo ".repeat(5_000)
  expect converter.restore(output) == text
}

test "a capital looks past a long run of apostrophes and marks" {
  marks = "'\u{301}".repeat(50_000)
  converter = Table([('ш', "sh")], keep: "'\u{301}").reversible()
  expect converter.convert("Ш{marks}Ш") == "SH{marks}SH"
}

test "a text of many passages, and one of a long passage, read back" {
  (source, output) = each(
    ("Сход I, ".repeat(20_000), `S·hod {I}, `.repeat(20_000)),
    ("a" + " ".repeat(100_000) + "b", "\{a" + " ".repeat(100_000) + "b}"),
  )

  expect catalog().convert(source) == output
  expect catalog().restore(output) == source
}

test "many passages in one long run of marks are listed" {
  converter = Table([('ш', "sh"), ('\u{301}', "^")]).reversible().with_foreign("'", '<', '>')
  passages = converter.passages("'\u{301}".repeat(100_000) + "ш")
  expect passages.size == 100_000 and passages.all(passage => passage.is_attached)
}

test "a long run of signs takes its case from the letters at its ends" {
  converter = Table([('ш', "sh"), ('ь', "'")]).reversible().with_sign_capitals()
  ticks = "'".repeat(100_000)
  (source, output) = each(
    ("Ш" + "Ь".repeat(100_000) + "Ш", "SH{ticks}SH"),
    ("Ш" + "ь".repeat(100_000) + "ш", "Sh{ticks}sh"),
  )

  expect_stored(converter, source, output)
}

// Returns this many characters in a row, from the first one on.
fn characters_from(first: Char, count: Size) -> Text {
  Text.from_chars(
    List.filled_by(count, i => Char.of(u32(Int(first) + i)) else panic("it's a character"))
  )
}

test "a table of a thousand ideographs is checked, and reads back" {
  letters = characters_from('\u{4e00}', 1_000)
  replacements = List.filled_by(1_000, i => "#{i}")
  expect_stored(Table(rows_of(letters, replacements)).reversible(), letters, replacements.join(""))
}

test "a table of thousands of rows is searched past its false clash" {
  letters = characters_from('\u{4e00}', 5_000)
  replacements = List.filled_by(5_000, i => "#{i};")
  (replacement, output) = each(("#17;SH#4999;", "ShSh"), ("#17;SHSH#4999;", "SHSH"))
  table = Table(
    rows_of(letters, replacements) + [('ш', "sh"), ('§', "aSHa"), ('¤', replacement)],
    keep: "a",
  )
  expect table.convert_one_way("ШШ") == output
}

// A table of short codes leaves about as many dangling suffixes as it has rows, so the search can't
// afford to try every row on each of them.
const row_count = 70_000

// Gives the codes to the characters from U+20000 on. With ж → zh, `Table` runs the test too.
fn table_of(codes: [Text], others: [(Char, Str)] = []) -> Table {
  Table(rows_of(characters_from('\u{20000}', codes.size), codes) + [('ж', "zh")] + others)
}

// Counts "a" to "y", then "aa", "ab" and so on, from 0.
fn code_at(index: Int) -> Text {
  last = "{Char(u8(Int('a') + index % 25))}"
  if index < 25 { last } else { code_at(index / 25 - 1) + last }
}

fn codes_in_order() -> List<Text> { List.filled_by(row_count, i => "_{code_at(i)}") }

test "a large table of codes in order is accepted" {
  table = table_of(codes_in_order())
  expect table.ambiguity() is none
  expect table.reversible() succeeds
}

test "a row that's made of two of a large table's codes is found" {
  expect table_of(codes_in_order(), [('§', "_a_b")]).ambiguity()
    == Ambiguity { first: "§", second: "\u{20000}\u{20001}", output: "_a_b" }
}

test "a clash is found even after thousands of other dangling suffixes" {
  expect table_of(codes_in_order(), [('\u{10fffd}', "_a_b_c")]).ambiguity()
    == Ambiguity { first: "\u{10fffd}", second: "\u{20000}\u{20001}\u{20002}", output: "_a_b_c" }
}

// Each code is "_" and then one to five letters.
fn random_codes(edit rng: random.Rng) -> List<Text> {
  var codes = Set<Text>()
  while codes.size < row_count {
    codes.add("_" + List.filled_by(1 + rng.below(5), _ => code_at(rng.below(25))).join(""))
  }

  codes.keys()
}

// No code ends with another, as in a reversed Huffman code. Many begin with a dangling suffix.
fn reversed_tree_codes(edit rng: random.Rng) -> List<Text> {
  var codes: List<Text> = [""]
  while codes.size < row_count {
    ending = codes.swap_remove(rng.below(codes.size))
    for i in 0..8 { codes.push(code_at(i) + ending) }
  }

  codes
}

// Each dangling suffix leads to one more, so the search takes many rounds.
fn chained_codes() -> List<Text> {
  List.filled_by(row_count, i => {
    if i % 20 == 0 { "{code_at(i)};" } else { "{code_at(i - 1)};{code_at(i)};" }
  })
}

type Shape = random | reversed_tree | chained

test "large tables of random, reversed-tree and chained codes are accepted" {
  var rng = random.new(1)
  table = table_of(match each(Shape.all) {
    :random => random_codes(edit rng)
    :reversed_tree => reversed_tree_codes(edit rng)
    :chained => chained_codes()
  })

  expect table.ambiguity() is none
  expect table.reversible() succeeds
}
