// Apostrophes and combining marks don't break a word of capitals.

import translit { Table }
import unicode
import ./helpers { expect_stored }

const rows: List<(Char, Str)> = [
  ('а', "a"),
  ('д', "d"),
  ('е', "e"),
  ('и', "i"),
  ('й', "j"),
  ('л', "l"),
  ('о', "o"),
  ('р', "r"),
  ('ш', "sh"),
  ('ю', "yu"),
  ('я', "ya"),
]

const keep = " .'’ʼ\u{301}"

test "a capital is spelled by what lies beyond the apostrophes and marks beside it" {
  (source, output) = each(
    ("ДАР'Я", "DAR'YA"),
    ("ДАР’Я", "DAR’YA"),
    ("ДАРʼЯ", "DARʼYA"),
    ("ДАР''Я", "DAR''YA"),
    ("Ю\u{301}ЛИЯ", "YU\u{301}LIYA"),
    ("ЛИ\u{301}Я", "LI\u{301}YA"),
    ("Ю\u{301}лия", "Yu\u{301}liya"),
    ("ДЮ\u{301}ла", "DYu\u{301}la"),
    ("О'Шей", "O'Shej"),
    ("Ю.Я.", "Yu.Ya."),
    ("ДАР 'Я'", "DAR 'Ya'"),
  )

  converter = Table(rows, keep).reversible()
  expect_stored(converter, source, output)
}

test "a heading that was stored with a small letter after its apostrophe still restores" {
  expect Table(rows, keep).reversible().restore("DAR'Ya") == "ДАР'Я"
}

test "it's the source's character that is passed over, and not its replacement" {
  table = Table(rows + [('\'', "q"), ('\u{301}', "-"), ('ь', "'"), ('§', "’")])
  expect table.convert_one_way("Ю'Я") == "YUqYA"
  expect table.convert_one_way("Ю\u{301}Я") == "YU-YA"
  expect table.convert_one_way("ЮьЯ") == "Yu'Ya"
  expect table.convert_one_way("Ю§Я") == "Yu’Ya"
}

test "of all Unicode's characters, just the apostrophes and the marks are passed over" {
  for code_point in 0..0x110000 {
    c = Char.of(u32(code_point)) else continue
    if unicode.is_upper(c) or c == 'ш' or unicode.category(c) is :unassigned | :private_use {
      continue
    }

    is_passed_over = "'’ʼ".char_list().has(c) or unicode.category(c).label.starts_with("M")
    expect Table([('ш', "sh"), (c, "-")]).convert_one_way("Ш{c}Ш")
      == if is_passed_over { "SH-SH" } else { "Sh-Sh" }
  }
}

table Letter | text: Str {
  big_sha    | "Ш"
  sha        | "ш"
  big_a      | "А"
  stop       | "."
}

// The iota below is a mark that Unicode also counts as a small letter.
table Mark   | text: Str {
  straight   | "'"
  curly      | "’"
  modifier   | "ʼ"
  acute      | "\u{301}"
  iota_below | "\u{345}"
  visarga    | "\u{903}"
  circle     | "\u{20dd}"
}

type Character = letter(Letter) | mark(Mark)

test "apostrophes and marks never change how a text's letters are written" (text: List<Character>) {
  table = Table(rows, keep: "." + Mark.all.map(mark => mark.text).join(""))
  var marked = "", bare = ""
  for character in text {
    match character {
      :letter(letter) => {
        marked.add(letter.text)
        bare.add(letter.text)
      }
      :mark(mark) => marked.add(mark.text)
    }
  }

  var output = table.convert_one_way(marked)
  for mark in Mark.all { output = output.replace(mark.text, "") }
  expect output == table.convert_one_way(bare)
}
