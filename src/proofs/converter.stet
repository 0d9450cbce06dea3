// Why what a converter stores reads back, with or without foreign passages.

part of translit

import ../definitions/bracket_meaning { bracketed, texts_at }
import ../definitions/meaning { reads_as, reads_each, stripped }
import ./bracket_reading
import ./bracket_round_trip
import ./readable
import ./sign_cases

internal proof fn Reversible.stored_reads_back(self, letters: [Char]) {
  spec text = @stored(letters)

  require @accepts_all(letters)

  claim @restores_like(text, letters)
  claim if @foreign is some(foreign) {
    bracketed(foreign, text) == texts_at(letters, passages.find(foreign, letters))
  } else {
    reads_as(@book, text, lowered(@signs, letters))
      and if @separator is some(separator) {
        stripped(text, separator) == @alphabet.written(letters)
      }
  }

  if @foreign is some(foreign) {
    spans = passages.find(foreign, letters)
    bracket_round_trip.stored_reads_back(
      @alphabet,
      @signs,
      @book,
      @separator,
      foreign,
      letters,
      spans,
      0,
    )
  } else {
    spellings = @alphabet.written_each(letters)
    prove reads_each(@book, spellings, lowered(@signs, letters))
    round_trip.stretch_reads_back(@book, spellings, lowered(@signs, letters), @separator)
    sign_cases.lowered_stays(@signs, letters)
  }
}

proof fn Reversible.restorable_is_known(self, text: [Char]) {
  claim if @is_restorable(text) {
    every character in text { @knows(character) }
  }

  if @foreign is some(foreign) {
    bracket_reading.restorable_is_known(@book, foreign, text)
  } else {
    readable.readable_is_known(@book, text)
  }
}
