import translit { Ambiguity, Missing, MissingCharacter, Table }
import unicode
import ./helpers { expect_collision, expect_stored }
import ./samples { Code, MixedWord, replacements_of, rows_of, russian, text_of, texts_of }

test "a capital's replacement begins with a capital" {
  expect Table(russian, keep: " .").convert_one_way("Ю. Щукин") == "Yu. Shchukin"
}

test "the capital goes on the first character that can have one" {
  expect Table([('э', "'e")]).convert_one_way("Э") == "'E"
  expect Table([('э', "ʰe")]).convert_one_way("Э") == "ʰE"
  expect Table([('џ', "ǆ")]).convert_one_way("Џ") == "ǅ"
}

test "a capital's own row wins, wherever it is in the table" {
  expect Table([('Ы', "İ"), ('ы', "i"), ('я', "ya"), ('Я', "Ia")]).convert_one_way("ЫЯ") == "İIa"
}

test "a capital that its replacement couldn't show is missing, and not made small" {
  expect Table([('ь', each("'", "", "ß", "Q", "Qx"))]).convert_one_way("ьЬ") fails Missing {
    characters,
  } and characters == [MissingCharacter { character: 'Ь', position: 1 }]
}

test "the capital never moves past a letter that can't take it" {
  // No single character is the capital of ǰ, ẖ or ß, and ǅ is a capital already.
  table = Table([('џ', each("ǰw", "ẖh", "ßch", "ǅw")), ('а', "a")])
  expect table.convert_one_way("Џа") fails Missing { characters }
    and characters == [MissingCharacter { character: 'Џ', position: 0 }]
}

test "a later letter that has no capital stays as it is, even in all caps" {
  converter = Table([('џ', "d\u{1f0}"), ('а', "a")]).reversible()
  expect_stored(converter, "ЏА", "D\u{1f0}A")
}

test "a final sigma doesn't decide the capital" {
  expect Table([('ς', "c"), ('σ', "s")]).convert_one_way("Σσς") == "Ssc"
}

test "keeping a small letter doesn't keep its capital" {
  expect Table([], keep: "x").convert_one_way("X") fails Missing { .. }
}

test "a word of capitals stays in capitals" {
  (source, output) = each(
    ("ЩУКА", "SHCHUKA"),
    ("БОРЩ, ЁЖ", "BORSHCH, YOZH"),
    ("СХОД", "S·HOD"),
    ("СХ", "S·H"),
    ("Ю. Я. ЧЕХОВ", "Yu. Ya. CHEHOV"),
    ("ДеЖу АЖур", "DeZhu AZhur"),
  )

  converter = Table(russian, keep: " ,.").reversible(separator: '·')
  expect_stored(converter, source, output)
}

test "either spelling of a capital is read anywhere" {
  expect Table(russian).reversible(separator: '·').restore("ShchUKA·SHCHuka") == "ЩУКАЩука"
}

test "a row lets a letter without case appear in a word of capitals" {
  converter = Table(russian + [('Ь', "^")]).reversible(separator: '·')
  expect_stored(converter, "МЫШЬ", "MYSH^")
}

test "a table that lists its capitals first works like one that leaves them out" {
  table = Table([('Ш', "Sh"), ('С', "S"), ('Х', "H"), ('ш', "sh"), ('с', "s"), ('х', "h")])
  expect table.convert_one_way("ШШ") == "SHSH"
  expect table.ambiguity() is some(found) and (found.first, found.second) == ("ш", "сх")
}

test "an all-caps spelling can be part of an ambiguity" {
  expect Table([('ш', "sh"), ('а', "a"), ('§', "SHA")]).ambiguity()
    == Ambiguity { first: "§", second: "ША", output: "SHA" }
}

test "a table does without all caps if they clash only where they'd never be written" {
  rows: List<(Char, Str)> = [('ш', "sh"), ('а', "a"), ('§', "SHa")]
  converter = Table(rows).reversible()
  expect converter.convert("АШ") == "ASh"
  expect converter.restore(converter.convert("Ш§ША")) == "Ш§ША"
}

test "a table of small letters keeps the case of whole words" (code: Code) {
  table = Table(rows_of("vwxyz", replacements_of(code)))
  for word in texts_of("vwxyz"[..code.size], 2) {
    if word.size < 2 { continue }
    output = table.convert_one_way(word)
    expect output == unicode.lower(output)
    expect table.convert_one_way(unicode.upper(word)) == unicode.upper(output)
    expect table.convert_one_way(unicode.upper(word[..1]) + word[1..])
      == unicode.upper(output[..1]) + output[1..]
  }
}

type MixedCode = List<MixedWord> where it.size <= 4

test "with any mix of cases, a table reads back or has a real ambiguity" (code: MixedCode) {
  table = Table(rows_of("xyzZ", code.map(word => text_of(word))))
  converter = table.reversible(separator: each(none, some('-'))) catch Ambiguity(found) {
    expect_collision(table, found)
    return
  }

  for source in texts_of("xyzXYZ", 3) {
    output = converter.convert(source) catch _ { continue }
    expect converter.restore(output) == source
    expect output.replace("-", "") == table.convert_one_way(source)
  }
}

test "keeping Latin capitals makes a table ambiguous only if they spell one of its own" {
  rows: List<(Char, Str)> = [('ш', "sh"), ('а', "a")]
  expect Table(rows, keep: each("S", "H")).reversible().convert("ША") == "SHA"
  expect Table(rows, keep: "SH").reversible() fails Ambiguity { .. }
  expect Table(rows, keep: "SH").reversible(separator: '·').convert("ШАSH") == "SHAS·H"
}

// Every small or capital letter of Unicode, and every other character that has another case.
const cased: List<Char> = cased_characters()

fn cased_characters() -> List<Char> {
  var found = List<Char>()
  for code_point in 0..0x1f000 {
    c = Char.of(u32(code_point)) else continue
    has_pair = unicode.upper_char(c) != c or unicode.lower_char(c) != c
    if has_pair or unicode.category(c).label is "Ll" | "Lu" | "Lt" { found.push(c) }
  }

  found
}

test "in every script, a row covers its own capital and never another small letter" {
  for letter in cased {
    table = Table([(letter, "zh")])
    expect table.convert_one_way("{letter}{letter}") == "zhzh"
    for other in [
      unicode.upper_char(letter),
      unicode.lower_char(letter),
      unicode.title_char(letter),
    ] {
      if other == letter { continue }
      output = table.convert_one_way("{other}") catch _ { continue }
      expect output == "Zh" and not unicode.is_lower(other) and unicode.lower_char(other) == letter
    }
  }
}

test "in every script, a capital's replacement differs from the small letter's only in case" {
  for c in cased {
    table = Table([('ж', "{c}{c}")])
    for source in ["Ж", "ЖЖ"] {
      output = table.convert_one_way(source) catch _ { continue }
      small = table.convert_one_way(unicode.lower(source))
      expect output != small and not unicode.is_lower(output.char_list()[0])
      expect unicode.upper(output) == unicode.upper(small)
    }
  }
}

test "in every script, a capital shows on its replacement's first letter, or else is missing" {
  for c in cased {
    output = Table([('ж', "'{c}a")]).convert_one_way("Ж") catch _ {
      expect unicode.is_upper(c) or unicode.title_char(c) == c
      continue
    }

    expect output.char_list() is ['\'', first, 'a'] and first != c and not unicode.is_lower(first)
  }
}

test "in every script, a sign and its own capital are stored alike, and each reads back" {
  for letter in cased {
    if letter is 'ж' | 'Ж' { continue }
    converter = Table([('ж', "z"), (letter, "#")]).reversible().with_sign_capitals()
    capital = unicode.upper_char(letter)
    source = "ж{letter}Ж{if unicode.lower_char(capital) == letter { capital } else { letter }}"
    expect_stored(converter, source, "z#Z#")
  }
}
