import translit { Missing, MissingCharacter, Table, Unreadable }
import ./samples { catalog }

test "a passage is copied, and may hold any foreign and plain characters, or none" {
  expect catalog().restore(`Pëtr {I}`) == "Пётр I"
  expect catalog().restore(`{War }{}i{ 1}`) == "War и 1"
  expect catalog(opening: '|', closing: '|').restore("|I| i |V|||") == "I и V"
}

test "no reading runs across a bracket, and a needless separator beside one is skipped" {
  expect catalog().restore(`s{}h`) == "сх"
  expect catalog().restore(`s·{q}·h`) == "сqх"
  expect catalog().restore(`y{}a`) fails Unreadable { position: 0, is_passage: false }
}

test "a faulty passage is unreadable at its opening bracket, if a reading gets that far" {
  (text, position) = each(
    (`Pëtr {I`, 5),
    (`Pëtr I}`, 6),
    (`a{b{c}}`, 1),
    (`{ë}`, 0),
    (`{s·h}`, 0),
    (`aw`, 1),
    (`{#}`, 0),
    (`aw{ë}`, 1),
    (`{I} i {V} aw`, 11),
    (`{I} i {`, 6),
  )

  expect catalog().restore(text) fails Unreadable(found) and found.position == position
}

test "a bracket that both opens and closes has to come in pairs" {
  expect catalog(opening: '|', closing: '|').restore("|I| i |V") fails Unreadable {
    position: 6,
    is_passage: true,
  }
}

test "missing characters are reported first, wherever they stand" {
  expect catalog().restore(`w{β`) fails Missing { characters }
    and characters == [MissingCharacter { character: 'β', position: 2 }]
  expect catalog().restore(`{и}и`) fails Missing { characters }
    and characters.map(missing => missing.position) == [1, 3]
}

test "a character is plain if it's kept, replaced with itself, or the capital of one that is" {
  converter = Table([('x', "x"), ('a', "b")], keep: "1").reversible().with_foreign("q", '<', '>')
  expect converter.restore("<1xX>") == "1xX"
  expect converter.restore("<b>") fails Unreadable { position: 0, is_passage: true }
}
