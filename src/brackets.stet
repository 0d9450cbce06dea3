// Stored text that has passages between brackets. No reading runs across a bracket, so each stretch
// outside the passages is a text of its own.

import ./codebook { Codebook }
import ./foreign { Foreign }
import ./problems { Unreadable }
import ./reading

pub fn read_back(book: Codebook, foreign: Foreign, text: [Char]) -> List<Char> fails Unreadable {
  var source = List<Char>(), at: Size = 0
  loop {
    rest = text[at..]
    opening = rest.find(foreign.opening) else rest.size
    stretch = reading.read_back(book, rest[..opening]) catch unreadable {
      fail Unreadable { position: at + unreadable.position }
    }

    source.append(stretch)
    if opening == rest.size { return source }

    passage = contents(foreign, rest[opening + 1..]) else fail Unreadable { position: at + opening }
    source.extend(passage)
    at += opening + passage.size + 2
  }
}

// Returns what comes before the next closing bracket, if there is one and a passage may hold that.
fn contents(foreign: Foreign, text: [Char]) -> [Char]? {
  passage = text[..try text.find(foreign.closing)]
  if passage.all(c => foreign.can_copy(c)) { passage } else { none }
}
