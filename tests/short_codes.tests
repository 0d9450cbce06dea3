// Large tables of short codes, which leave about as many dangling suffixes as they have rows. A
// search that tries every row on each of those runs far past a test's limit.

import random
import translit { Ambiguity, Table }

const row_count = 70_000

// Gives the codes to the characters from U+20000 on. With ж → zh, `Table` runs the test too.
fn table_of(codes: [Text], others: [(Char, Str)] = []) -> Table {
  rows = List.filled_by(codes.size, i => {
    (Char.of(u32(0x20000 + i)) else panic("it's a character"), codes[i][..])
  })

  Table(rows + [('ж', "zh")] + others)
}

// Counts "a" to "y", then "aa", "ab" and so on, from 0.
fn code_at(index: Int) -> Text {
  last = "{Char(u8(Int('a') + index % 25))}"
  if index < 25 { last } else { code_at(index / 25 - 1) + last }
}

fn codes_in_order() -> List<Text> { List.filled_by(row_count, i => "_{code_at(i)}") }

test "a large table of codes in order is accepted" {
  table = table_of(codes_in_order())
  expect table.ambiguity() is none
  expect table.reversible() succeeds
}

test "a row that's made of two of those codes is found" {
  expect table_of(codes_in_order(), [('§', "_a_b")]).ambiguity()
    == Ambiguity { first: "§", second: "\u{20000}\u{20001}", output: "_a_b" }
}

test "so is one that the search only gets to after thousands of other suffixes" {
  expect table_of(codes_in_order(), [('\u{10fffd}', "_a_b_c")]).ambiguity()
    == Ambiguity { first: "\u{10fffd}", second: "\u{20000}\u{20001}\u{20002}", output: "_a_b_c" }
}

// Each code is "_" and then one to five letters.
fn random_codes(edit rng: random.Rng) -> List<Text> {
  var codes = Set<Text>()
  while codes.size < row_count {
    codes.add("_" + List.filled_by(1 + rng.below(5), _ => code_at(rng.below(25))).join(""))
  }

  codes.keys()
}

// No code ends with another, as in a reversed Huffman code. Many begin with a dangling suffix.
fn reversed_tree_codes(edit rng: random.Rng) -> List<Text> {
  var codes: List<Text> = [""]
  while codes.size < row_count {
    ending = codes.swap_remove(rng.below(codes.size))
    for i in 0..8 { codes.push(code_at(i) + ending) }
  }

  codes
}

// Each dangling suffix leads to one more, so the search takes many rounds.
fn chained_codes() -> List<Text> {
  List.filled_by(row_count, i => {
    if i % 20 == 0 { "{code_at(i)};" } else { "{code_at(i - 1)};{code_at(i)};" }
  })
}

type Shape = random | reversed_tree | chained

test "large tables of codes of other shapes are accepted" {
  var rng = random.new(1)
  table = table_of(match each(Shape.all) {
    :random => random_codes(edit rng)
    :reversed_tree => reversed_tree_codes(edit rng)
    :chained => chained_codes()
  })

  expect table.ambiguity() is none
  expect table.reversible() succeeds
}
