// Why reading a stretch and a passage at a time gets as far as any reading does.

import ../codebook { Codebook }
import ../definitions/bracket_meaning {
  Cut, cut_of, enclosed, is_restorable, original_of, restores_up_to,
}
import ../definitions/meaning { is_readable, reads_up_to, source_of }
import ../foreign { Foreign }
import ./readable

// The text's first opening bracket is at `size`, or else that's its end.
spec fn begins_with_stretch(foreign: Foreign, text: [Char], size: Int) -> Bool {
  0 <= size <= text.size
    and not text[..size].has(foreign.opening)
    and (size == text.size or text[size] == foreign.opening)
}

// A closing bracket is at `closing`, and what's between that and `opening` may be in a passage.
pub spec fn closes_at(foreign: Foreign, text: [Char], opening: Int, closing: Int) -> Bool {
  0 <= opening < closing < text.size
    and text[closing] == foreign.closing
    and every at in opening + 1..closing {
      text[at] != foreign.closing and foreign.can_copy(text[at])
    }
}

// A reading gets to any later position just if one that begins here does.
pub spec fn resumes_at(book: Codebook, foreign: Foreign, text: [Char], at: Int) -> Bool {
  0 <= at <= text.size
    and is_restorable(book, foreign, text) == is_restorable(book, foreign, text[at..])
    and every end in at..=text.size {
      is_restorable(book, foreign, text[..end]) == is_restorable(book, foreign, text[at..end])
    }
}

pub proof fn cuts_at_brackets(foreign: Foreign, stretch: [Char], passage: [Char], rest: [Char]) {
  require not stretch.has(foreign.opening), not passage.has(foreign.closing)
  claim cut_of(foreign, enclosed(foreign, stretch, passage, rest)) == Cut { stretch, passage, rest }
}

pub proof fn has_no_cut(book: Codebook, foreign: Foreign, text: [Char]) {
  require not text.has(foreign.opening)
  claim cut_of(foreign, text) is none
  claim is_restorable(book, foreign, text) == is_readable(book, text)
  claim original_of(book, foreign, text) == source_of(book, text)
}

// Reading stops in the first stretch if that's unreadable, or at its end if the passage is faulty.
pub proof fn stops_in_stretch(
  book: Codebook,
  foreign: Foreign,
  text: [Char],
  opening: Int,
  position: Int,
) {
  require begins_with_stretch(foreign, text, opening), reads_up_to(book, text[..opening], position)
  require not is_readable(book, text[..opening])
    or (opening < text.size
      and every closing in 0..text.size { not closes_at(foreign, text, opening, closing) })
  claim restores_up_to(book, foreign, text, position) and not is_restorable(book, foreign, text)
}

// After a sound stretch and passage, the rest is read as a text of its own.
pub proof fn reads_on(book: Codebook, foreign: Foreign, text: [Char], opening: Int, closing: Int) {
  require begins_with_stretch(foreign, text, opening), closes_at(foreign, text, opening, closing)
  require is_readable(book, text[..opening])
  claim original_of(book, foreign, text)
    == source_of(book, text[..opening])
      + text[opening + 1..closing]
      + original_of(book, foreign, text[closing + 1..])
  claim resumes_at(book, foreign, text, closing + 1)
}

pub proof fn restorable_is_known(book: Codebook, foreign: Foreign, text: [Char]) {
  require every c: Char {
    if foreign.is_plain(c) { book.has_character(c) }
  }

  decreases text.size
  claim if is_restorable(book, foreign, text) {
    every c in text { book.has_character(c) or foreign.is_foreign_or_bracket(c) }
  }

  if cut_of(foreign, text) is some(cut) {
    readable.readable_is_known(book, cut.stretch)
    restorable_is_known(book, foreign, cut.rest)
  } else {
    readable.readable_is_known(book, text)
  }
}
