// Apostrophes and combining marks don't break a word of capitals.

import translit { Table }

const rows: List<(Char, Str)> = [
  ('а', "a"),
  ('д', "d"),
  ('е', "e"),
  ('и', "i"),
  ('й', "j"),
  ('л', "l"),
  ('о', "o"),
  ('р', "r"),
  ('ш', "sh"),
  ('ю', "yu"),
  ('я', "ya"),
]

const keep = " .'’ʼ\u{301}"

test "a capital is spelled by what lies beyond the apostrophes and marks beside it" {
  (source, output) = each(
    ("ДАР'Я", "DAR'YA"),
    ("ДАР’Я", "DAR’YA"),
    ("ДАРʼЯ", "DARʼYA"),
    ("ДАР''Я", "DAR''YA"),
    ("Ю\u{301}ЛИЯ", "YU\u{301}LIYA"),
    ("ЛИ\u{301}Я", "LI\u{301}YA"),
    ("Ю\u{301}лия", "Yu\u{301}liya"),
    ("ДЮ\u{301}ла", "DYu\u{301}la"),
    ("О'Шей", "O'Shej"),
    ("Ю.Я.", "Yu.Ya."),
    ("ДАР 'Я'", "DAR 'Ya'"),
  )

  converter = Table(rows, keep).reversible()
  expect converter.convert(source) == output
  expect converter.restore(output) == source
}

test "a heading that was stored with a small letter after its apostrophe still restores" {
  expect Table(rows, keep).reversible().restore("DAR'Ya") == "ДАР'Я"
}
