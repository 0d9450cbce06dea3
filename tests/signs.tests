// Storing the capitals of signs, such as Ь and Ъ.

import translit { Conflict, Missing, Passage, Reversible, Table }
import ./helpers { expect_stored, places }

const letter_rows: List<(Char, Str)> = [
  ('а', "a"),
  ('б', "b"),
  ('в', "v"),
  ('г', "g"),
  ('е', "e"),
  ('ё', "ë"),
  ('и', "i"),
  ('й', "j"),
  ('к', "k"),
  ('м', "m"),
  ('о', "o"),
  ('п', "p"),
  ('р', "r"),
  ('с', "s"),
  ('х', "h"),
  ('ш', "sh"),
  ('ю', "yu"),
]

const sign_rows: List<(Char, Str)> = [('ь', "ʹ"), ('ъ', "\u{2ba}")]

fn table_with(rows: [(Char, Str)]) -> Table { Table(letter_rows + rows, keep: " ,-\u{301}") }

fn unasked() -> Reversible { table_with(sign_rows).reversible(separator: '·') }

fn asked(rows: [(Char, Str)] = sign_rows) -> Reversible {
  table_with(rows).reversible(separator: '·').with_sign_capitals()
}

fn expect_missing(converter: Reversible, source: Str, expected: Str) {
  expect converter.convert(source) fails missing and places(missing) == expected
  expect converter.passages(source) fails missing and places(missing) == expected
}

test "a sign's capital among capitals is written as the sign is" {
  expect_stored(asked(), "ГОРЬКИЙ, Максим", "GORʹKIJ, Maksim")
  expect_stored(asked(), "ОБЪЁМ", "OB\u{2ba}ËM")
  expect_stored(asked(), "ПЕРМЬ-ОБЬ", "PERMʹ-OBʹ")
}

test "a small sign that isn't among capitals stays small" {
  expect_stored(asked(), "Горький", "Gorʹkij")
  expect_stored(asked(), "Вьюга", "Vʹyuga")
  expect_stored(asked(), "Обь, ОБЬ", "Obʹ, OBʹ")
  expect_stored(asked(), "ьА, А ъ", "ʹA, A \u{2ba}")
}

test "a sign's capital counts as a capital for its neighbors" {
  expect_stored(asked(), "ШЬЮ", "SHʹYU")
  expect_stored(asked(), "Шью", "Shʹyu")
  expect_stored(asked(), "СХЬЮ", "S·HʹYU")
}

test "a sign's capital that's a Greek title-case letter doesn't count as one for its neighbors" {
  (sign, source, output) = each(('ь', "ШЬ", "SH#"), ('\u{1fb3}', "Ш\u{1fbc}", "Sh#"))
  converter = Table([('ш', "sh"), (sign, "#")]).reversible().with_sign_capitals()
  expect_stored(converter, source, output)
}

test "a sign looks past marks, apostrophes and other signs for its neighbors" {
  expect_stored(asked(), "А\u{301}ЬЪ", "A\u{301}ʹ\u{2ba}")
  expect_stored(asked(), "Вьъ\u{301}ю", "Vʹ\u{2ba}\u{301}yu")
  expect_stored(asked(sign_rows + [('’', "`")]), "В’Ь, Вь’ю", "V`ʹ, Vʹ`yu")
}

test "a sign's capital that isn't among capitals is missing" {
  expect_missing(asked(), "Ь", "Ь at 0")
  expect_missing(asked(), "горЬкий", "Ь at 3")
  expect_missing(asked(), "ВЬюга", "Ь at 1")
  expect_missing(asked(), "ОБЬ Ъ β", "Ъ at 4, β at 6")
}

test "a small sign among capitals is missing, since it would come back as a capital" {
  expect_missing(asked(), "ГОРьКИЙ", "ь at 3")
  expect_missing(asked(), "Вь β ОБЬъ", "ь at 1, β at 3, ъ at 8")
  expect_stored(unasked(), "ГОРьКИЙ", "GORʹKIJ")
}

test "signs' capitals are separated where they'd run together" {
  converter = asked([('ь', "ʹ"), ('ъ', "ʹʹ")])
  expect_stored(converter, "ОБЪЁМ", "OBʹʹËM")
  expect_stored(converter, "ОБЬЬЁМ", "OBʹ·ʹËM")
}

test "a letter whose capital is covered is no sign" {
  converter = asked(sign_rows + [('Ь', "#")])
  expect_stored(converter, "ОБЬ, ОБЪЁМ", "OB#, OB\u{2ba}ËM")
  expect_stored(converter, "ОБьъ, ЬЪ", "OBʹ\u{2ba}, #\u{2ba}")
}

test "a letter is no sign if its replacement has case, or it has no capital of its own" {
  expect_missing(asked([('ь', each("Q", "ʹß"))]), "ОБЬ, ОБь", "Ь at 2")
  expect_stored(asked([('ß', "#"), ('ς', "$")]), "Аß, Аς", "A#, A$")
  expect_missing(asked([('ς', "$")]), "АΣ", "Σ at 1")
}

test "a converter that hasn't been asked, and one-way conversion, still miss a sign's capital" {
  expect_missing(unasked(), "ГОРЬКИЙ", "Ь at 3")
  expect table_with(sign_rows).convert_one_way("ГОРЬКИЙ") fails missing
    and places(missing) == "Ь at 3"
}

test "asking for signs' capitals again changes nothing" {
  expect_stored(asked().with_sign_capitals(), "Обь, ОБЬ", "Obʹ, OBʹ")
  expect_missing(asked().with_sign_capitals(), "Ь", "Ь at 0")
}

test "a converter needs neither a separator nor all caps to be asked" {
  table = Table([('ш', "sh"), ('ю', "yu"), ('ь', "'")], all_caps: false)
  expect_stored(table.reversible().with_sign_capitals(), "ШЬЮШью", "Sh'YuSh'yu")
}

test "a sign's case is restored by the letters that are read, however they were spelled" {
  expect asked().restore("Sh·ʹ·Yu, SHʹyu") == "ШЬЮ, Шью"
}

fn asked_with_foreign(is_asked_first: Bool) -> Reversible {
  listed = "ABCDEFGHIJKLMNOPQRSTUVWXYZЬ"
  if is_asked_first {
    asked().with_foreign(listed, '{', '}')
  } else {
    unasked().with_foreign(listed, '{', '}').with_sign_capitals()
  }
}

test "a sign's capital is never foreign, whichever is asked for first" {
  converter = asked_with_foreign(each(true, false))
  expect_stored(converter, "ИГОРЬ II", `IGORʹ {II}`)
  expect converter.passages("ИГОРЬ II") == [Passage { position: 6, text: "II", is_attached: false }]
  expect_missing(converter, "I Ь I", "Ь at 2")
  expect converter.restore(`{Ь}`) fails Missing(missing) and places(missing) == "Ь at 1"
}

test "a foreign capital puts a sign among capitals, and the sign ends its passage" {
  converter = asked_with_foreign(each(true, false))
  expect_stored(converter, "QЬЮ", `{Q}ʹYU`)
  expect_stored(converter, "QЬQ", `{Q}ʹ{Q}`)
  expect_missing(converter, "Qь", "ь at 1")
}

test "a sign's capital can still be foreign for a converter that hasn't been asked" {
  expect_stored(unasked().with_foreign("Ь", '{', '}'), "ОБЬ", `OB{Ь}`)
}

test "a listed sign's capital can be a bracket only if signs' capitals were asked for first" {
  converter = Table([('о', "o"), ('б', "b"), ('ь', "ʹ")]).reversible()
  expect converter.with_foreign("ЬI", 'Ь', '}') fails Conflict {
    character: 'Ь',
    reason: :bracket_is_foreign,
  }

  expect_stored(converter.with_sign_capitals().with_foreign("ЬI", 'Ь', '}'), "ОБЬI", "OBʹЬI}")
}
