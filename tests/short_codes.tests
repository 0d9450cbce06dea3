// Large tables of short codes, which leave about as many dangling suffixes as they have rows. A
// search that tries every row on each of those runs far past a test's limit.

import translit { Ambiguity, Table }

const row_count = 70_000

// Gives the codes to the characters from U+20000 on. With ж → zh, `Table` runs the test too.
fn table_of(codes: [Text], others: [(Char, Str)] = []) -> Table {
  rows = List.filled_by(codes.size, i => {
    (Char.of(u32(0x20000 + i)) else panic("it's a character"), codes[i][..])
  })

  Table(rows + [('ж', "zh")] + others)
}

// Counts "a" to "y", then "aa", "ab" and so on, from 0.
fn code_at(index: Int) -> Text {
  last = "{Char(u8(Int('a') + index % 25))}"
  if index < 25 { last } else { code_at(index / 25 - 1) + last }
}

fn codes_in_order() -> List<Text> { List.filled_by(row_count, i => "_{code_at(i)}") }

test "a large table of codes in order is accepted" {
  table = table_of(codes_in_order())
  expect table.ambiguity() is none
  expect table.reversible() succeeds
}

test "a row that's made of two of those codes is found" {
  expect table_of(codes_in_order(), [('§', "_a_b")]).ambiguity()
    == Ambiguity { first: "§", second: "\u{20000}\u{20001}", output: "_a_b" }
}
