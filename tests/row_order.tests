// A table is its rows, in whatever order a file or a database happens to give them.

import random
import translit { Table }
import ./samples { MixedLetter, rows_of, text_of, texts_of }

test "stored text reads back after the table's rows have been reordered" {
  letters: List<(Char, Str)> = [('с', "s"), ('х', "h"), ('ш', "sh"), ('д', "d"), ('у', "u")]
  shilling: List<(Char, Str)> = [('¤', "USh")]

  stored = Table(letters + shilling).reversible(separator: '·').convert("ДУШ")
  expect stored == "DUSH"
  expect Table(shilling + letters).reversible(separator: '·').restore(stored) == "ДУШ"
}

test "the order of the rows doesn't decide whether a table is accepted" {
  rows: List<(Char, Str)> = [('ч', "BAa"), ('ж', "BAB"), ('ш', "bbA")]
  expect Table(rows, keep: "aBC").ambiguity() == Table(rows.reversed(), keep: "aBC").ambiguity()
}

type Word = List<MixedLetter> where 1 <= it.size <= 3
type Replacements = List<Word> where it.size <= 5
type Kept = List<MixedLetter> where it.size <= 3

// All that a caller can find out about a table, as far as short texts show it.
fn answers_of(table: Table) -> List<Text> {
  sources = texts_of("xyXYZ12abAB", 2)
  var answers = sources.map(source => table.convert_one_way(source) catch e { "{e}" })
  answers.push(table.ambiguity().map(found => "{found}") else "no ambiguity")
  for separator in [none, some('-'), some('b')] {
    converter = table.reversible(separator) catch e {
      answers.push("{e}")
      continue
    }

    answers.extend(sources.map(source => converter.convert(source) catch e { "{e}" }))
    answers.extend(texts_of("abAB", 3).map(text => converter.restore(text) catch e { "{e}" }))
  }

  answers
}

test "no answer depends on the order of the rows, or of the kept characters" (
  replacements: Replacements,
  kept: Kept,
  seed: Int,
) {
  texts = replacements.map(word => text_of(word))
  var rows = rows_of("x1y2Z", texts)
  var keep = text_of(kept).char_list()
  derive_capitals = each(true, false)
  expected = answers_of(Table(rows, Text.from_chars(keep), derive_capitals: derive_capitals))

  var rng = random.new(seed)
  rng.shuffle(edit rows)
  rng.shuffle(edit keep)
  expect answers_of(Table(rows, Text.from_chars(keep), derive_capitals: derive_capitals))
    == expected
}
