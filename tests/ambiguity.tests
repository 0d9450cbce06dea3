import translit { Ambiguity, Table }
import ./helpers { expect_collision }
import ./samples { Code, digits, numbered, replacements_of, russian, texts_of }

test "letters that run together are shown" {
  expect Table(russian).ambiguity() is some(found) and "{found}" == `"ж" and "зх" both give "zh"`
}

test "two letters with one replacement are shown" {
  expect Table([('е', "e"), ('э', "e")]).ambiguity()
    == Ambiguity { first: "е", second: "э", output: "e" }
}

test "a letter that is dropped is shown beside the empty text" {
  expect Table([('ь', "")]).ambiguity() == Ambiguity { first: "ь", second: "", output: "" }
}

test "a dropped letter is shown ahead of two letters with one replacement" {
  rows: List<(Char, Str)> = [('и', "i"), ('й', "i")]
  expect Table(rows).ambiguity() == Ambiguity { first: "и", second: "й", output: "i" }

  dropped: Char = each('ь', 'Ь')
  table = Table(rows + [(dropped, "")])
  expected = Ambiguity { first: "{dropped}", second: "", output: "" }
  expect table.ambiguity() == expected
  expect table.reversible(each(none, some('·'))) fails Ambiguity(found) and found == expected
}

test "a kept character can clash with a replacement" {
  expect Table([('ь', "'")], keep: "'").ambiguity()
    == Ambiguity { first: "ь", second: "'", output: "'" }
}

test "capitals can clash where their small letters don't" {
  expect Table([('и', "i"), ('ы', "ı")]).ambiguity()
    == Ambiguity { first: "И", second: "Ы", output: "I" }
}

test "an ambiguity that takes several rounds is found" {
  // This is Berstel and Perrin's example.
  expect numbered(["1", "011", "01110", "1110", "10011"]).ambiguity()
    == Ambiguity { first: "14", second: "21", output: "01110011" }
}

test "a replacement may begin with another, as long as the rest of the text decides" {
  expect numbered(["0", "01", "11"]).ambiguity() is none
  expect numbered(["0", "01", "10"]).ambiguity() is not none
  expect numbered(["s", "sh", "shch", "ch"]).ambiguity() is not none
  expect numbered(["s", "sh", "shh", "ch"]).ambiguity() is none
}

test "an empty table is unambiguous" { expect Table([]).ambiguity() is none }

test "the ambiguity test agrees with converting every short text" (code: Code) {
  replacements = replacements_of(code)
  table = numbered(replacements)

  var outputs = Set<Text>(), has_short_pair = false
  for text in texts_of(digits[..code.size], 4) {
    if not outputs.add(table.convert_one_way(text)) { has_short_pair = true }
  }

  if table.ambiguity() is some(found) {
    expect_collision(table, found)
  } else {
    expect not has_short_pair
  }
}
