// What's stored for a source that has passages, and why it reads back. None of this runs.

import ./alphabet { Alphabet }
import ./bracket_meaning { cut_of, enclosed, is_copyable, is_restorable, original_of }
import ./codebook { Codebook }
import ./foreign { Foreign }
import ./meaning { is_readable, source_of }
import ./passage_rules { are_passages, stretch_end, stretch_start }
import ./passages { Span }
import ./round_trip { can_read_back, reads_all_lowered, reads_as, stretch_of }
import ./sign_rules { lowered }
import ./signs { Signs }

pub spec fn between<T: Exact>(items: [T], start: Int, end: Int) -> [T] {
  if 0 <= start <= end <= items.size { items[start..end] } else { [] }
}

// What's stored from stretch `i` on. Each letter is spelled as the whole source calls for, and each
// stretch is separated as if it stood alone.
pub spec fn stored_from(
  alphabet: Alphabet,
  book: Codebook,
  separator: Char?,
  foreign: Foreign,
  letters: [Char],
  spans: [Span],
  i: Int,
) -> [Char] {
  decreases spans.size - i

  spellings =
    between(alphabet.written_each(letters), stretch_start(spans, i), stretch_end(letters, spans, i))
  stretch = stretch_of(book, spellings, separator)
  span = spans.get(i) else return stretch
  rest = stored_from(alphabet, book, separator, foreign, letters, spans, i + 1)
  enclosed(foreign, stretch, between(letters, span.start, span.end), rest)
}

// What each pair of brackets in a stored text holds.
pub spec fn bracketed(foreign: Foreign, text: [Char]) -> [[Char]] {
  decreases text.size

  cut = cut_of(foreign, text) else return []
  [cut.passage] + bracketed(foreign, cut.rest)
}

pub spec fn texts_at(letters: [Char], spans: [Span]) -> [[Char]] {
  spans.map(span => between(letters, span.start, span.end))
}

pub spec fn restores_as(book: Codebook, foreign: Foreign, text: [Char], letters: [Char]) -> Bool {
  is_restorable(book, foreign, text) and original_of(book, foreign, text) == letters
}

// The text is read as these letters, but for the cases of their signs.
pub spec fn restores_like(
  book: Codebook,
  foreign: Foreign,
  signs: Signs,
  text: [Char],
  letters: [Char],
) -> Bool {
  is_restorable(book, foreign, text)
    and lowered(signs, original_of(book, foreign, text)) == lowered(signs, letters)
}

pub proof fn stored_reads_back(
  alphabet: Alphabet,
  signs: Signs,
  book: Codebook,
  separator: Char?,
  foreign: Foreign,
  letters: [Char],
  spans: [Span],
  i: Int,
) {
  spec text = stored_from(alphabet, book, separator, foreign, letters, spans, i)

  require reads_all_lowered(book, alphabet, signs)
  require can_read_back(book, separator), foreign.has_clear_brackets(book)
  require every letter in letters { alphabet.covers(letter) or foreign.has(letter) }
  require are_passages(foreign, letters, spans), 0 <= i <= spans.size
  decreases spans.size - i

  claim restores_like(book, foreign, signs, text, letters[stretch_start(spans, i)..])
  claim bracketed(foreign, text) == texts_at(letters, spans[i..])

  (start, end) = (stretch_start(spans, i), stretch_end(letters, spans, i))
  spellings = between(alphabet.written_each(letters), start, end)
  stretch = stretch_of(book, spellings, separator)
  source = lowered(signs, letters[start..end])
  sign_rules.lowered_stays(signs, letters[start..end])
  round_trip.stretch_reads_back(book, spellings, source, separator)
  if i == spans.size {
    stretch_is_restored(book, foreign, stretch, source)
  } else {
    passage = letters[end..spans[i].end]
    rest = stored_from(alphabet, book, separator, foreign, letters, spans, i + 1)
    stored_reads_back(alphabet, signs, book, separator, foreign, letters, spans, i + 1)
    passage_is_restored(book, foreign, stretch, passage, rest)
    prove letters[start..] == letters[start..end] + passage + letters[spans[i].end..]
  }
}

pub proof fn stretch_is_restored(book: Codebook, foreign: Foreign, text: [Char], letters: [Char]) {
  require foreign.has_clear_brackets(book), reads_as(book, text, letters)
  claim restores_as(book, foreign, text, letters) and bracketed(foreign, text).is_empty()

  round_trip.readable_is_known(book, text)
}

proof fn passage_is_restored(
  book: Codebook,
  foreign: Foreign,
  stretch: [Char],
  passage: [Char],
  rest: [Char],
) {
  spec text = enclosed(foreign, stretch, passage, rest)

  require foreign.has_clear_brackets(book), is_readable(book, stretch)
  require is_copyable(foreign, passage), is_restorable(book, foreign, rest)

  claim restores_as(
    book,
    foreign,
    text,
    source_of(book, stretch) + passage + original_of(book, foreign, rest),
  )
  claim bracketed(foreign, text) == [passage] + bracketed(foreign, rest)

  round_trip.readable_is_known(book, stretch)
  bracket_meaning.cuts_at_brackets(foreign, stretch, passage, rest)
}
