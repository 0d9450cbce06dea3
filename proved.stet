// The package's promises that take several calls. This file is only here for their proofs, and
// users can't import it.

import ./src/rules { is_repeated, replaced, usual }
import ./translit { Reversible, Table }

// Whatever a converter writes, it restores without failing, and the result is the original.
pub fn there_and_back(converter: Reversible, text: Str) -> Text? {
  claim succeeds and (result is none or result == text)

  output = converter.convert(text) catch _ { return none }
  restored = converter.restore(output)
  proof utf8_back(restored, text)
  restored
}

// A table converts a text just if its rows cover it, and then each letter is replaced as they say.
pub fn by_the_rows(rows: [(Char, Str)], keep: Str, text: Str) -> Text {
  spec letters = text.char_list()

  claim succeeds
    == (every letter: Char { not is_repeated(rows, keep, letter) }
      and every letter in letters { usual(rows, keep, letter) is not none })
  claim if succeeds {
    result.char_list() == replaced(rows, keep, Table(rows, keep).has_all_caps(), letters)
  }

  table = Table(rows, keep)
  proof table.alphabet.writes_by_the_rows(rows, keep, letters)
  table.convert_one_way(text)
}
