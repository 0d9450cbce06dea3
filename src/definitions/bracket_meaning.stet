// What's stored for a source that has passages, and how it's read. None of this runs.

import ../alphabet { Alphabet }
import ../codebook { Codebook }
import ../foreign { Foreign }
import ../passages { Span }
import ../signs { Signs }
import ./meaning { is_readable, source_of, stretch_of }
import ./passage_rules { stretch_end, stretch_start }
import ./sign_rules { lowered }

// A text, cut at its first opening bracket and at the next closing one.
pub spec data Cut { stretch: List<Char>, passage: List<Char>, rest: List<Char> }

pub spec fn enclosed(foreign: Foreign, stretch: [Char], passage: [Char], rest: [Char]) -> [Char] {
  stretch + [foreign.opening] + passage + [foreign.closing] + rest
}

pub spec fn cut_of(foreign: Foreign, text: [Char]) -> Cut? {
  opaque

  claim if result is some(cut) {
    text == enclosed(foreign, cut.stretch, cut.passage, cut.rest)
      and not cut.stretch.has(foreign.opening)
      and not cut.passage.has(foreign.closing)
  }

  opening = try text.find_where(c => c == foreign.opening)
  inside = text[opening + 1..]
  closing = try inside.find_where(c => c == foreign.closing)
  Cut { stretch: text[..opening], passage: inside[..closing], rest: inside[closing + 1..] }
}

pub spec fn is_copyable(foreign: Foreign, passage: [Char]) -> Bool {
  every c in passage { foreign.has(c) or foreign.is_plain(c) }
}

// The text is readable stretches, and passages of foreign and plain characters between them.
pub spec fn is_restorable(book: Codebook, foreign: Foreign, text: [Char]) -> Bool {
  decreases text.size

  cut = cut_of(foreign, text) else return not text.has(foreign.opening) and is_readable(book, text)
  is_readable(book, cut.stretch)
    and is_copyable(foreign, cut.passage)
    and is_restorable(book, foreign, cut.rest)
}

// What a restorable text is read as.
pub spec fn original_of(book: Codebook, foreign: Foreign, text: [Char]) -> [Char] {
  decreases text.size

  cut = cut_of(foreign, text) else return source_of(book, text)
  source_of(book, cut.stretch) + cut.passage + original_of(book, foreign, cut.rest)
}

// Some reading gets as far as this position, and none gets past it.
pub spec fn restores_up_to(book: Codebook, foreign: Foreign, text: [Char], position: Int) -> Bool {
  0 <= position <= text.size
    and is_restorable(book, foreign, text[..position])
    and every end in position + 1..=text.size { not is_restorable(book, foreign, text[..end]) }
}

pub spec fn between<T: Exact>(items: [T], start: Int, end: Int) -> [T] {
  if 0 <= start <= end <= items.size { items[start..end] } else { [] }
}

// What's stored from stretch `i` on. Each letter is spelled as the whole source calls for, and each
// stretch is separated as if it stood alone.
pub spec fn stored_from(
  alphabet: Alphabet,
  book: Codebook,
  separator: Char?,
  foreign: Foreign,
  letters: [Char],
  spans: [Span],
  i: Int,
) -> [Char] {
  decreases spans.size - i

  spellings =
    between(alphabet.written_each(letters), stretch_start(spans, i), stretch_end(letters, spans, i))
  stretch = stretch_of(book, spellings, separator)
  span = spans.get(i) else return stretch
  rest = stored_from(alphabet, book, separator, foreign, letters, spans, i + 1)
  enclosed(foreign, stretch, between(letters, span.start, span.end), rest)
}

// What each pair of brackets in a stored text holds.
pub spec fn bracketed(foreign: Foreign, text: [Char]) -> [[Char]] {
  decreases text.size

  cut = cut_of(foreign, text) else return []
  [cut.passage] + bracketed(foreign, cut.rest)
}

pub spec fn texts_at(letters: [Char], spans: [Span]) -> [[Char]] {
  spans.map(span => between(letters, span.start, span.end))
}

// The text is read as these letters, but for the cases of their signs.
pub spec fn restores_like(
  book: Codebook,
  foreign: Foreign,
  signs: Signs,
  text: [Char],
  letters: [Char],
) -> Bool {
  is_restorable(book, foreign, text)
    and lowered(signs, original_of(book, foreign, text)) == lowered(signs, letters)
}
