// Finds the foreign passages of a source.

import ./capitals
import ./foreign { Foreign }

// A passage is the characters from `start` up to `end`.
pub data Span { start: Size, end: Size }

pub fn find(foreign: Foreign, letters: [Char]) -> List<Span> {
  var spans = List<Span>(), at: Size = 0
  while letters[at..].find_where(c => foreign.has(c)) is some(skipped) {
    start = at + skipped
    at = end_of_passage(foreign, letters, start)
    spans.push(Span { start, end: at })
  }

  spans
}

fn end_of_passage(foreign: Foreign, letters: [Char], start: Size) -> Size {
  proved require start < letters.size and foreign.has(letters[start])

  var end = start + 1, at = start + 1
  while at < letters.size and foreign.can_copy(letters[at]) {
    // A plain mark is only taken in if what it's on is.
    if foreign.has(letters[at]) or (at == end and capitals.is_mark(letters[at])) { end = at + 1 }
    at += 1
  }

  end
}
