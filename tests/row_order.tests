// A table is its rows, in whatever order a file or a database happens to give them.

import translit { Table }

test "stored text reads back after the table's rows have been reordered" {
  letters: List<(Char, Str)> = [('с', "s"), ('х', "h"), ('ш', "sh"), ('д', "d"), ('у', "u")]
  shilling: List<(Char, Str)> = [('¤', "USh")]

  stored = Table(letters + shilling).reversible(separator: '·').convert("ДУШ")
  expect stored == "DUSH"
  expect Table(shilling + letters).reversible(separator: '·').restore(stored) == "ДУШ"
}

test "the order of the rows doesn't decide whether a table is accepted" {
  rows: List<(Char, Str)> = [('ч', "BAa"), ('ж', "BAB"), ('ш', "bbA")]
  expect Table(rows, keep: "aBC").ambiguity() == Table(rows.reversed(), keep: "aBC").ambiguity()
}
