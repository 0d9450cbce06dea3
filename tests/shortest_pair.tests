// The pair that's shown has as few letters as any two sources that convert alike.

import translit { Ambiguity, Table }
import ./samples { MixedLetter, rows_of, text_of, texts_of }

// Pairs with more letters than this between them aren't tried.
const most_letters = 4

// The fewest letters that two sources with one output have between them.
fn fewest_letters(table: Table, candidates: Str) -> Int? {
  letters = candidates.char_list().filter(letter => is_covered(table, letter))
  var shortest = Map<Text, Int>(), totals = List<Int>()
  for source in texts_of(Text.from_chars(letters), most_letters - 1) {
    output = table.convert_one_way(source)
    if shortest.get(output) is some(other) {
      totals.push(other + source.char_count())
    } else {
      shortest[output] = source.char_count()
    }
  }

  totals.filter(total => total <= most_letters).min()
}

fn is_covered(table: Table, letter: Char) -> Bool {
  _ = table.convert_one_way("{letter}") catch _ { return false }
  true
}

fn expect_shortest_pair(letters: Str, replacements: [Text]) {
  table = Table(rows_of(letters, replacements))
  fewest = fewest_letters(table, "xyXYZ12")
  found = table.ambiguity() else {
    expect fewest is none
    return
  }

  total = found.first.char_count() + found.second.char_count()
  expect fewest == if total <= most_letters { some(total) } else { none }
  for separator in [none, some('-')] {
    _ = table.reversible(separator) catch Ambiguity(refusal) {
      expect refusal == found
      continue
    }
  }
}

test "every table of three short rows shows a pair with the fewest letters" {
  texts = texts_of("aA", 2)
  for x in texts {
    for digit in texts {
      for z in texts { expect_shortest_pair("x1Z", [x, digit, z]) }
    }
  }
}

type Word = List<MixedLetter> where it.size <= 3
type Replacements = List<Word> where it.size <= 5

test "a table of up to five rows shows a pair with the fewest letters" (
  replacements: Replacements,
) {
  expect_shortest_pair("x1y2Z", replacements.map(word => text_of(word)))
}
