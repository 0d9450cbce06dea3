// The package's promises that take several calls. This file is only here for their proofs, and
// users can't import it.

import unicode
import ./src/alphabet { Alphabet, only_one_order }
import ./src/definitions/bracket_meaning { bracketed }
import ./src/definitions/meaning { source_of }
import ./src/definitions/rules {
  characters_of, have_same_rows, is_in_word_of_capitals, is_passed_over, is_repeated, neighbors_in,
  replaced, usual,
}
import ./src/definitions/sign_rules { is_among_capitals, is_sign_capital_in, is_sign_in }
import ./src/passages
import ./src/proofs/bracket_round_trip
import ./src/proofs/listed_rows
import ./translit { Passage, Reversible, Table }

// Whatever a converter writes, it restores without failing, and the result is the original.
pub fn there_and_back(converter: Reversible, text: Str) -> Text? {
  claim succeeds and (result is none or result == text)
  claim succeeds and (result is none) == not converter.accepts_all(text.char_list())

  output = converter.convert(text) catch _ { return none }
  restored = converter.restore(output)
  proof utf8_back(restored, text)
  restored
}

// The brackets of a stored text hold exactly the passages that are listed. Each of those is a piece
// of the source, and between them they have every foreign character.
pub fn brackets_hold_the_passages(converter: Reversible, text: Str) -> ProofOnly<Bool> {
  spec letters = text.char_list()

  claim succeeds == converter.accepts_all(letters)
  claim if succeeds { result }

  output = converter.convert(text)
  listed = converter.passages(text)
  foreign = converter.foreign else return proof_only(listed.is_empty())

  spec spans = passages.find(foreign, letters)
  prove every at in 0..letters.size {
    if foreign.has(letters[at]) {
      any passage in listed { includes(passage, at) }
    }
  } by {
    spec i = passages.passage_with(foreign, letters, spans, at, 0)
    prove includes(listed[i], at)
  }

  proof_only(
    bracketed(foreign, output.char_list()) == listed.map(passage => characters_of(passage.text))
      and (every passage in listed {
        characters_of(passage.text).is_prefix_of(letters[passage.position..])
      })
      and every at in 0..letters.size {
        if foreign.has(letters[at]) {
          any passage in listed { includes(passage, at) }
        }
      },
  )
}

spec fn includes(passage: Passage, at: Int) -> Bool {
  passage.position <= at < passage.position + characters_of(passage.text).size
}

// A text that converted without foreign characters converts to the same output with them.
pub fn converts_as_before(
  before: Reversible,
  listed: Str,
  opening: Char,
  closing: Char,
  text: Str,
) -> Bool {
  proved require before.foreign is none
  claim if succeeds { result }

  after = before.with_foreign(listed, opening, closing)
  output = before.convert(text)
  again = after.convert(text) catch _ { return false }
  proof if after.foreign is some(foreign) {
    spec spans = passages.find(foreign, text.char_list())
    prove spans.size == 0 by {
      if spans.size > 0 { prove foreign.has(text.char_list()[spans[0].start]) }
    }
  }

  proof utf8_back(again, output)
  again == output
}

// A text that restored without foreign characters restores to the same source with them.
pub fn restores_as_before(
  before: Reversible,
  listed: Str,
  opening: Char,
  closing: Char,
  text: Str,
) -> Bool {
  proved require before.foreign is none
  claim if succeeds { result }

  after = before.with_foreign(listed, opening, closing)
  source = before.restore(text)
  proof if after.foreign is some(foreign) {
    bracket_round_trip.stretch_is_restored(
      after.book,
      foreign,
      text.char_list(),
      source_of(before.book, text.char_list()),
    )
  }

  again = after.restore(text) catch _ { return false }
  proof utf8_back(again, source)
  again == source
}

// Once a converter is asked, it takes a sign's capital just among capitals, and writes it with the
// sign's replacement. It takes a small sign just elsewhere, and other letters as it did before.
pub fn writes_capitals_as_signs(before: Reversible, letters: [Char], at: Size) -> ProofOnly<Bool> {
  proved require before.signs.is_empty() and at < letters.size
  claim result

  after = before.with_sign_capitals()
  letter = letters[at]
  spec is_accepted_here = after.accepts_at(letters, at)
  spec is_among = is_among_capitals(after.signs, letters, at)
  spec written = after.alphabet.written_at(letters, at)
  proof_only(
    if is_sign_capital_in(before.alphabet, letter) {
      is_accepted_here == is_among
        and before.alphabet.spellings.get(unicode.lower_char(letter)) == written
    } else {
      is_accepted_here
          == (before.accepts(letter) and not (is_among and is_sign_in(before.alphabet, letter)))
        and written == before.alphabet.written_at(letters, at)
    },
  )
}

// Whichever is asked for first, the same characters are foreign, and none is a sign's capital.
pub fn is_foreign_either_way(
  before: Reversible,
  listed: Str,
  opening: Char,
  closing: Char,
  c: Char,
) -> ProofOnly<Bool> {
  proved require before.signs.is_empty()
  claim if succeeds { result }

  asked_last = before.with_foreign(listed, opening, closing).with_sign_capitals()
  asked_first = before.with_sign_capitals().with_foreign(listed, opening, closing)
  spec is_foreign = characters_of(listed).has(c)
    and not before.alphabet.covers(c)
    and not is_sign_capital_in(before.alphabet, c)
  proof_only(
    (asked_last.foreign is some(one) and one.has(c) == is_foreign)
      and (asked_first.foreign is some(other) and other.has(c) == is_foreign),
  )
}

// A table converts a text just if its rows cover it, and then each letter is replaced as they say.
pub fn by_the_rows(rows: [(Char, Str)], keep: Str, all_caps: Bool, text: Str) -> Text {
  spec letters = text.char_list()

  claim succeeds
    == (every letter: Char { not is_repeated(rows, keep, letter) }
      and every letter in letters { usual(rows, keep, letter) is not none })
  claim if succeeds {
    result.char_list() == replaced(rows, keep, Table(rows, keep, all_caps).has_all_caps(), letters)
  }

  table = Table(rows, keep, all_caps)
  proof table.alphabet.writes_by_the_rows(rows, keep, letters)
  table.convert_one_way(text)
}

// A table that derives no capitals converts a text just if each letter has a row or is kept, and
// then each is replaced as its own row says, whatever is beside it.
pub fn by_the_rows_alone(rows: [(Char, Str)], keep: Str, all_caps: Bool, text: Str) -> Text {
  spec letters = text.char_list()
  spec replacements = letters.map(letter => rules.listed(rows, keep, letter) else [])

  claim succeeds
    == (every letter: Char { not is_repeated(rows, keep, letter) }
      and every letter in letters { rules.listed(rows, keep, letter) is not none })
  claim if succeeds {
    result.char_list() == replacements.flat_map(replacement => replacement)
  }

  table = Table(rows, keep, all_caps, derive_capitals: false)
  prove table.alphabet.written_each(letters) == replacements
  table.convert_one_way(text)
}

// In a word of two or more capitals, each is in all caps, wherever its apostrophes and marks are.
pub proof fn heading_stays_in_capitals(word: [Char], at: Int) {
  require neighbors_in(word).size >= 2
  require every c in word { is_passed_over(c) or unicode.is_upper(c) }
  require 0 <= at < word.size
  claim is_in_word_of_capitals(word, at)
}

// If a table has no ambiguity, two texts that differ never convert alike.
pub fn are_told_apart(table: Table, first: Str, second: Str) -> Bool {
  claim if succeeds { result }

  if table.ambiguity() is not none or first == second { return true }
  proof utf8_back(first, second)
  table.convert_one_way(first) != table.convert_one_way(second)
}

// Without a separator, a table is accepted just if it has no ambiguity.
pub fn is_accepted(table: Table) -> Bool {
  claim result == (table.ambiguity() is none)

  _ = table.reversible() catch _ { return false }
  true
}

// The same rows make the very same table, whatever their order, so no call can tell the two apart.
pub fn in_any_order(
  rows: [(Char, Str)],
  keep: Str,
  others: [(Char, Str)],
  other_keep: Str,
  all_caps: Bool,
  derive_capitals: Bool,
) -> ProofOnly<Bool> {
  proved require have_same_rows(rows, keep, others, other_keep)
  claim succeeds == every letter: Char { not is_repeated(rows, keep, letter) }
  claim if succeeds { result }

  first = Table(rows, keep, all_caps, derive_capitals)
  second = Table(others, other_keep, all_caps, derive_capitals)

  // The tables begin as the same alphabet, and so keep or drop their all caps alike.
  given = Alphabet(rows, keep, :with_all_caps)
  other_given = Alphabet(others, other_keep, :with_all_caps)
  proof listed_rows.order_is_ignored(rows, keep, others, other_keep)
  proof only_one_order(given.all_caps, other_given.all_caps)
  proof only_one_order(first.alphabet.spellings, second.alphabet.spellings)
  proof maps_go_by_entries()
  proof_only(identical(first, second))
}
