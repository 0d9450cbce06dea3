// Why what a converter stores reads back, with or without foreign passages.

part of translit

import ./bracket_reading
import ./bracket_round_trip
import ./readable
import ./sign_cases

proof fn Reversible.stored_reads_back(self, letters: [Char]) {
  spec text = @stored(letters)

  require letters.size <= Size.max_items(), @accepts_all(letters)

  claim @restores_as(text, letters) and @is_faithful(text, letters)

  if @foreign is some(foreign) {
    spans = passages.find(foreign, letters)
    bracket_round_trip.stored_reads_back(
      @alphabet,
      @signs,
      @book,
      @separator,
      foreign,
      letters,
      spans,
      0,
    )
  } else {
    spellings = @alphabet.written_each(letters)
    round_trip.stretch_reads_back(@book, spellings, lowered(@signs, letters), @separator)
    sign_cases.lowered_stays(@signs, letters)
  }

  sign_cases.cases_come_back(@signs, letters, @original_of(text))
}

proof fn Reversible.restorable_is_known(self, text: [Char]) {
  claim if @is_restorable(text) {
    every character in text { @knows(character) }
  }

  if @foreign is some(foreign) {
    bracket_reading.restorable_is_known(@book, foreign, text)
  } else {
    readable.readable_is_known(@book, text)
  }
}

proof fn Reversible.merged_is_exact(
  self,
  letters: [Char],
  unknown: Missing,
  misplaced: Missing,
  merged: Missing,
) {
  require unknown.is_exact(letters, (_, letter) => @accepts(letter))
  require misplaced.is_exact(letters, (at, _) => not is_misplaced(@signs, letters, at))
  require is_permutation(merged.characters, unknown.characters + misplaced.characters)
  require problems.is_by_position(merged)
  claim merged.is_exact(letters, (at, _) => @accepts_at(letters, at))

  all = range_list(0, letters.size)
  unknown_positions = all.filter(at => letters.get(at) is some(letter) and not @accepts(letter))
  misplaced_positions = all.filter(at => is_misplaced(@signs, letters, at))
  expected = all.filter(at => not @accepts_at(letters, at))
  positions = merged.characters.map(found => Int(found.position))
  prove unknown.characters.map(found => Int(found.position)) == unknown_positions
  prove is_permutation(positions, unknown_positions + misplaced_positions)

  // No sign is unknown, so no position is in both reports.
  prove is_permutation(unknown_positions + misplaced_positions, expected)
  permutation_sorted(positions, expected, (a, b) => a < b)
}
