// Stored text that has passages between brackets. No reading runs across a bracket, so each stretch
// outside the passages is a text of its own.

import ./alphabet { Alphabet }
import ./codebook { Codebook }
import ./foreign { Foreign }
import ./passage_rules { stretch_start }
import ./passages
import ./problems { Unreadable }
import ./reading
import ./separators

pub fn write(
  alphabet: Alphabet,
  book: Codebook,
  separator: Char?,
  foreign: Foreign,
  letters: [Char],
) -> List<Char> {
  proved require every letter in letters { alphabet.covers(letter) or foreign.has(letter) }
  proved require book.reads_all(alphabet)

  var text = List<Char>(), at: Size = 0
  spans = passages.find(foreign, letters)
  for done, span in spans {
    invariant at == stretch_start(spans, done)

    text.append(separators.join(book, alphabet.spell_part(letters, at, span.start), separator))
    text.push(foreign.opening)
    text.extend(letters[span.start..span.end])
    text.push(foreign.closing)
    at = span.end
  }

  text.append(separators.join(book, alphabet.spell_part(letters, at, letters.size), separator))
  text
}

pub fn read_back(book: Codebook, foreign: Foreign, text: [Char]) -> List<Char> fails Unreadable {
  var source = List<Char>(), at: Size = 0
  loop {
    rest = text[at..]
    opening = rest.find(foreign.opening) else rest.size
    stretch = reading.read_back(book, rest[..opening]) catch unreadable {
      fail Unreadable { position: at + unreadable.position }
    }

    source.append(stretch)
    if opening == rest.size { return source }

    passage = contents(foreign, rest[opening + 1..]) else fail Unreadable { position: at + opening }
    source.extend(passage)
    at += opening + passage.size + 2
  }
}

// Returns what comes before the next closing bracket, if there is one and a passage may hold that.
fn contents(foreign: Foreign, text: [Char]) -> [Char]? {
  passage = text[..try text.find(foreign.closing)]
  if passage.all(c => foreign.can_copy(c)) { passage } else { none }
}
