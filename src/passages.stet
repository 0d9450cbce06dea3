// Finds the foreign passages of a source.

import unicode
import ./capitals
import ./foreign { Foreign }

// `position` counts the source's characters from 0. A passage is attached if it has a letter on
// either side, apostrophes and combining marks aside, as a mistyped letter in a word does.
pub data Passage { position: Size, text: Text, is_attached: Bool }

// A passage is the characters from `start` up to `end`.
pub data Span { start: Size, end: Size }

pub fn find(foreign: Foreign, letters: [Char]) -> List<Span> {
  var spans = List<Span>(), at: Size = 0
  while letters[at..].find_where(c => foreign.has(c)) is some(skipped) {
    start = at + skipped
    at = end_of_passage(foreign, letters, start)
    spans.push(Span { start, end: at })
  }

  spans
}

fn end_of_passage(foreign: Foreign, letters: [Char], start: Size) -> Size {
  proved require start < letters.size and foreign.has(letters[start])

  var end = start + 1, at = start + 1
  while at < letters.size and foreign.can_copy(letters[at]) {
    // A plain mark is only taken in if what it's on is.
    if foreign.has(letters[at]) or (at == end and capitals.is_mark(letters[at])) { end = at + 1 }
    at += 1
  }

  end
}

pub fn list(foreign: Foreign, letters: [Char]) -> List<Passage> {
  // Looking outward from each passage could cross the same long run of marks again and again.
  neighbors = letters.filter(capitals.is_neighbor)
  var passages = List<Passage>(), at: Size = 0, passed: Size = 0
  for span in find(foreign, letters) {
    passed += letters[at..span.start].count(capitals.is_neighbor)
    follows_letter = is_letter_at(neighbors, passed - 1)
    passed += letters[span.start..span.end].count(capitals.is_neighbor)
    passages.push(Passage {
      position: span.start,
      text: Text.from_chars(letters[span.start..span.end]),
      is_attached: follows_letter or is_letter_at(neighbors, passed),
    })

    at = span.end
  }

  passages
}

fn is_letter_at(characters: [Char], at: Int) -> Bool {
  characters.get(at) is some(c) and unicode.is_letter(c)
}
