// A message gives the reason that's true of each place that it names.

import translit { Reversible, Table }

fn with_signs() -> Reversible {
  Table([('о', "o"), ('б', "b"), ('ь', "ʹ")], keep: " ").reversible().with_sign_capitals()
}

fn expect_refused(source: Str, message: Str) {
  expect with_signs().convert(source) fails missing and "{missing}" == message
  expect with_signs().passages(source) fails missing and "{missing}" == message
}

test "a small sign among capitals is called that, and not missing from the table" {
  expect_refused("ОБь", `"ь" (U+044C) at 2 is a small sign among capitals`)
}

test "a character that has no row is still called missing, even in the same message" {
  expect_refused("обЬ", `missing from the table: "Ь" (U+042C) at 2`)
  expect_refused(
    "ОБь β",
    `"ь" (U+044C) at 2 is a small sign among capitals; missing from the table: "β" (U+03B2) at 4`,
  )
}
