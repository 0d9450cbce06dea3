// Stored text that has passages between brackets. No reading runs across a bracket, so each stretch
// outside the passages is a text of its own.

import ./alphabet { Alphabet }
import ./codebook { Codebook }
import ./definitions/bracket_meaning { is_restorable, original_of, restores_up_to, stored_from }
import ./definitions/passage_rules { stretch_start }
import ./foreign { Foreign }
import ./passages
import ./problems { Unreadable }
import ./proofs/bracket_reading { closes_at, resumes_at }
import ./reading
import ./separators

pub fn write(
  alphabet: Alphabet,
  book: Codebook,
  separator: Char?,
  foreign: Foreign,
  letters: [Char],
) -> List<Char> {
  proved require every letter in letters { alphabet.covers(letter) or foreign.has(letter) }
  proved require every _, spelling in alphabet.spellings { spelling.size > 0 }
  claim result
    == stored_from(alphabet, book, separator, foreign, letters, passages.find(foreign, letters), 0)

  var text = List<Char>(), at: Size = 0
  spans = passages.find(foreign, letters)
  for done, span in spans {
    invariant at == stretch_start(spans, done)
    invariant text + stored_from(alphabet, book, separator, foreign, letters, spans, done)
      == stored_from(alphabet, book, separator, foreign, letters, spans, 0)

    text.append(separators.join(book, alphabet.spell_part(letters, at, span.start), separator))
    text.push(foreign.opening)
    text.extend(letters[span.start..span.end])
    text.push(foreign.closing)
    at = span.end
  }

  text.append(separators.join(book, alphabet.spell_part(letters, at, letters.size), separator))
  text
}

pub fn read_back(book: Codebook, foreign: Foreign, text: [Char]) -> List<Char> fails Unreadable {
  claim succeeds == is_restorable(book, foreign, text)
  claim if succeeds { result == original_of(book, foreign, text) }
  claim if fails unreadable { restores_up_to(book, foreign, text, unreadable.position) }
  claim if fails unreadable {
    unreadable.is_passage == (text.get(unreadable.position) == foreign.opening)
  }

  var source = List<Char>(), at: Size = 0
  loop {
    invariant at <= text.size and resumes_at(book, foreign, text, at)
    invariant source + original_of(book, foreign, text[at..]) == original_of(book, foreign, text)

    rest = text[at..]
    opening = rest.find(foreign.opening) else rest.size
    stretch = reading.read_back(book, rest[..opening]) catch unreadable {
      proof bracket_reading.stops_in_stretch(book, foreign, rest, opening, unreadable.position)
      fail Unreadable { position: at + unreadable.position }
    }

    source.append(stretch)
    if opening == rest.size {
      proof bracket_reading.has_no_cut(book, foreign, rest)
      return source
    }

    closing = find_closing(foreign, rest, opening) else {
      proof bracket_reading.stops_in_stretch(book, foreign, rest, opening, opening)
      fail Unreadable { position: at + opening, is_passage: true }
    }

    proof bracket_reading.reads_on(book, foreign, rest, opening, closing)
    source.extend(rest[opening + 1..closing])
    at += closing + 1
  }
}

// Returns none if the passage that opens here is unclosed, or holds a character that it may not.
fn find_closing(foreign: Foreign, text: [Char], opening: Size) -> Size? {
  proved require opening < text.size
  claim if result is some(closing) { closing < text.size }
  claim every closing in 0..text.size {
    (result == closing) == closes_at(foreign, text, opening, closing)
  }

  for at in opening + 1..text.size {
    if text[at] == foreign.closing { return at }
    if not foreign.can_copy(text[at]) { return none }
  }

  none
}
