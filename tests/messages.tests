// A message gives the reason that's true of each place that it names.

import translit { Reversible, Table, Unreadable }

fn with_signs() -> Reversible {
  Table([('о', "o"), ('б', "b"), ('ь', "ʹ")], keep: " ").reversible().with_sign_capitals()
}

fn expect_refused(source: Str, message: Str) {
  expect with_signs().convert(source) fails missing and "{missing}" == message
  expect with_signs().passages(source) fails missing and "{missing}" == message
}

test "a small sign among capitals is called that, and not missing from the table" {
  expect_refused("ОБь", `"ь" (U+044C) at 2 is a small sign among capitals`)
}

test "a character that has no row is still called missing, even in the same message" {
  expect_refused("обЬ", `missing from the table: "Ь" (U+042C) at 2`)
  expect_refused(
    "ОБь β",
    `"ь" (U+044C) at 2 is a small sign among capitals; missing from the table: "β" (U+03B2) at 4`,
  )
}

test "a letter with two replacements is named" {
  expect Table([('я', "ya"), ('я', "ia")]) fails repeated
    and "{repeated}" == `the table has two different replacements for "я" (U+044F)`
}

test "a separator that's in use is named, with a replacement that has it" {
  expect Table([('ж', "zh")]).reversible(separator: 'Z') fails refusal
    and "{refusal}" == `the separator "Z" (U+005A) is part of the replacement "Zh"`
}

test "restoring calls a character missing if no replacement has it, even if it has a row" {
  converter = Table([('т', "t"), ('о', "o"), ('м', "m")]).reversible()
  expect converter.restore("\u{442}om") fails missing
    and "{missing}" == `missing from the table: "т" (U+0442) at 0`
}

fn expect_unreadable(text: Str, position: Int, message: Str) {
  converter = Table([('т', "t"), ('о', "o"), ('м', "m"), ('ж', "zh")], keep: " ")
    .reversible()
    .with_foreign("IV", '{', '}')
  expect converter.restore(text) fails Unreadable(found)
    and found.position == position
    and "{found}" == message
}

test "a faulty passage isn't blamed on the replacements" {
  message = "the passage at 4 is unclosed, or holds a character that it can't"
  expect_unreadable(each(`tom {I`, `tom {It}`), 4, message)
}

test "text that no replacement matches is reported as that, even before a faulty passage" {
  message = "no replacement in the table matches the text at 4"
  expect_unreadable(each("tom z", `tom z{I`, "tom }"), 4, message)
}
