// Why what's stored for a source that has passages reads back.

import ../alphabet { Alphabet }
import ../codebook { Codebook }
import ../definitions/bracket_meaning {
  between, bracketed, enclosed, is_copyable, is_restorable, original_of, restores_like, stored_from,
  texts_at,
}
import ../definitions/meaning {
  can_read_back, is_readable, reads_all_lowered, reads_as, source_of, stretch_of,
}
import ../definitions/passage_rules { are_passages, stretch_end, stretch_start }
import ../definitions/sign_rules { lowered }
import ../foreign { Foreign }
import ../passages { Span }
import ../signs { Signs }
import ./bracket_reading
import ./readable
import ./round_trip
import ./sign_cases

spec fn restores_as(book: Codebook, foreign: Foreign, text: [Char], letters: [Char]) -> Bool {
  is_restorable(book, foreign, text) and original_of(book, foreign, text) == letters
}

pub proof fn stored_reads_back(
  alphabet: Alphabet,
  signs: Signs,
  book: Codebook,
  separator: Char?,
  foreign: Foreign,
  letters: [Char],
  spans: [Span],
  i: Int,
) {
  spec text = stored_from(alphabet, book, separator, foreign, letters, spans, i)

  require reads_all_lowered(book, alphabet, signs)
  require can_read_back(book, separator), foreign.has_clear_brackets(book)
  require every letter in letters { alphabet.covers(letter) or foreign.has(letter) }
  require are_passages(foreign, letters, spans), 0 <= i <= spans.size
  decreases spans.size - i

  claim restores_like(book, foreign, signs, text, letters[stretch_start(spans, i)..])
  claim bracketed(foreign, text) == texts_at(letters, spans[i..])

  (start, end) = (stretch_start(spans, i), stretch_end(letters, spans, i))
  spellings = between(alphabet.written_each(letters), start, end)
  stretch = stretch_of(book, spellings, separator)
  source = lowered(signs, letters[start..end])
  sign_cases.lowered_stays(signs, letters[start..end])
  round_trip.stretch_reads_back(book, spellings, source, separator)
  if i == spans.size {
    stretch_is_restored(book, foreign, stretch, source)
  } else {
    passage = letters[end..spans[i].end]
    rest = stored_from(alphabet, book, separator, foreign, letters, spans, i + 1)
    stored_reads_back(alphabet, signs, book, separator, foreign, letters, spans, i + 1)
    passage_is_restored(book, foreign, stretch, passage, rest)
    prove letters[start..] == letters[start..end] + passage + letters[spans[i].end..]
  }
}

pub proof fn stretch_is_restored(book: Codebook, foreign: Foreign, text: [Char], letters: [Char]) {
  require foreign.has_clear_brackets(book), reads_as(book, text, letters)
  claim restores_as(book, foreign, text, letters) and bracketed(foreign, text).is_empty()

  readable.readable_is_known(book, text)
}

proof fn passage_is_restored(
  book: Codebook,
  foreign: Foreign,
  stretch: [Char],
  passage: [Char],
  rest: [Char],
) {
  spec text = enclosed(foreign, stretch, passage, rest)

  require foreign.has_clear_brackets(book), is_readable(book, stretch)
  require is_copyable(foreign, passage), is_restorable(book, foreign, rest)

  claim restores_as(
    book,
    foreign,
    text,
    source_of(book, stretch) + passage + original_of(book, foreign, rest),
  )
  claim bracketed(foreign, text) == [passage] + bracketed(foreign, rest)

  readable.readable_is_known(book, stretch)
  bracket_reading.cuts_at_brackets(foreign, stretch, passage, rest)
}
