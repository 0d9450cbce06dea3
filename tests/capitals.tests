import translit { Missing, MissingCharacter, Table }
import ./samples { russian }

test "a capital's replacement begins with a capital" {
  expect Table(russian, keep: " .").convert_one_way("Ю. Щукин") == "Yu. Shchukin"
}

test "the capital goes on the first character that can have one" {
  expect Table([('э', "'e")]).convert_one_way("Э") == "'E"
  expect Table([('џ', "ǆ")]).convert_one_way("Џ") == "ǅ"
}

test "a capital's own row wins, wherever it is in the table" {
  expect Table([('Ы', "İ"), ('ы', "i"), ('я', "ya"), ('Я', "Ia")]).convert_one_way("ЫЯ") == "İIa"
}

test "a capital that its replacement couldn't show is missing, and not made small" {
  expect Table([('ь', each("'", "", "ß", "Q", "Qx"))]).convert_one_way("ьЬ") fails Missing {
    characters,
  } and characters == [MissingCharacter { character: 'Ь', position: 1 }]
}

test "a final sigma doesn't decide the capital" {
  expect Table([('ς', "c"), ('σ', "s")]).convert_one_way("Σσς") == "Ssc"
}

test "keeping a small letter doesn't keep its capital" {
  expect Table([], keep: "x").convert_one_way("X") fails Missing { .. }
}
