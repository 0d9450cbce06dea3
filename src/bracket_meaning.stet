// What stored text with brackets means, for claims to use. None of this runs.

import ./codebook { Codebook }
import ./foreign { Foreign }
import ./meaning { is_readable, reads_up_to, source_of }
import ./round_trip

part proofs/bracket_meaning

// A text, cut at its first opening bracket and at the next closing one.
pub spec data Cut { stretch: List<Char>, passage: List<Char>, rest: List<Char> }

pub spec fn enclosed(foreign: Foreign, stretch: [Char], passage: [Char], rest: [Char]) -> [Char] {
  stretch + [foreign.opening] + passage + [foreign.closing] + rest
}

pub spec fn cut_of(foreign: Foreign, text: [Char]) -> Cut? {
  opaque

  claim if result is some(cut) {
    text == enclosed(foreign, cut.stretch, cut.passage, cut.rest)
      and not cut.stretch.has(foreign.opening)
      and not cut.passage.has(foreign.closing)
  }

  opening = try text.find_where(c => c == foreign.opening)
  inside = text[opening + 1..]
  closing = try inside.find_where(c => c == foreign.closing)
  Cut { stretch: text[..opening], passage: inside[..closing], rest: inside[closing + 1..] }
}

pub spec fn is_copyable(foreign: Foreign, passage: [Char]) -> Bool {
  every c in passage { foreign.has(c) or foreign.is_plain(c) }
}

// The text is readable stretches, and passages of foreign and plain characters between them.
pub spec fn is_restorable(book: Codebook, foreign: Foreign, text: [Char]) -> Bool {
  decreases text.size

  cut = cut_of(foreign, text) else return not text.has(foreign.opening) and is_readable(book, text)
  is_readable(book, cut.stretch)
    and is_copyable(foreign, cut.passage)
    and is_restorable(book, foreign, cut.rest)
}

// What a restorable text is read as.
pub spec fn original_of(book: Codebook, foreign: Foreign, text: [Char]) -> [Char] {
  decreases text.size

  cut = cut_of(foreign, text) else return source_of(book, text)
  source_of(book, cut.stretch) + cut.passage + original_of(book, foreign, cut.rest)
}

// Some reading gets as far as this position, and none gets past it.
pub spec fn restores_up_to(book: Codebook, foreign: Foreign, text: [Char], position: Int) -> Bool {
  0 <= position <= text.size
    and is_restorable(book, foreign, text[..position])
    and every end in position + 1..=text.size { not is_restorable(book, foreign, text[..end]) }
}

// The text's first opening bracket is at `size`, or else that's its end.
pub spec fn begins_with_stretch(foreign: Foreign, text: [Char], size: Int) -> Bool {
  0 <= size <= text.size
    and not text[..size].has(foreign.opening)
    and (size == text.size or text[size] == foreign.opening)
}

// A closing bracket is at `closing`, and what's between that and `opening` may be in a passage.
pub spec fn closes_at(foreign: Foreign, text: [Char], opening: Int, closing: Int) -> Bool {
  0 <= opening < closing < text.size
    and text[closing] == foreign.closing
    and every at in opening + 1..closing {
      text[at] != foreign.closing and foreign.can_copy(text[at])
    }
}

// A reading gets to any later position just if one that begins here does.
pub spec fn resumes_at(book: Codebook, foreign: Foreign, text: [Char], at: Int) -> Bool {
  0 <= at <= text.size
    and is_restorable(book, foreign, text) == is_restorable(book, foreign, text[at..])
    and every end in at..=text.size {
      is_restorable(book, foreign, text[..end]) == is_restorable(book, foreign, text[at..end])
    }
}
