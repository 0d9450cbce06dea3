// Finds the foreign passages of a source.

import unicode
import ./capitals
import ./definitions/passage_rules {
  are_passages, describe_all, ends_in_foreign, is_passage, is_stretch, stretch_start,
}
import ./definitions/rules { characters_of, is_combining, neighbors_in }
import ./foreign { Foreign }

part proofs/passages

// `position` counts the source's characters from 0. A passage is attached if it has a letter on
// either side, apostrophes and combining marks aside, as a mistyped letter in a word does.
pub data Passage { position: Size, text: Text, is_attached: Bool }

// A passage is the characters from `start` up to `end`.
pub data Span { start: Size, end: Size }

pub fn find(foreign: Foreign, letters: [Char]) -> List<Span> {
  claim are_passages(foreign, letters, result)

  var spans = List<Span>(), at: Size = 0
  while letters[at..].find_where(c => foreign.has(c)) is some(skipped) {
    invariant at == stretch_start(spans, spans.size) and at <= letters.size
    invariant every i in 0..spans.size {
      is_stretch(foreign, letters, stretch_start(spans, i), spans[i].start)
    }

    start = at + skipped
    at = end_of_passage(foreign, letters, start)
    spans.push(Span { start, end: at })
  }

  spans
}

fn end_of_passage(foreign: Foreign, letters: [Char], start: Size) -> Size {
  proved require start < letters.size and foreign.has(letters[start])
  claim is_passage(foreign, letters, start, result)

  var end = start + 1, at = start + 1
  while at < letters.size and foreign.can_copy(letters[at]) {
    // The passage so far ends at a foreign character, or at the last of the marks on one.
    invariant start < end <= at <= letters.size and ends_in_foreign(foreign, letters, start, end)

    // A plain mark is only taken in if what it's on is.
    if foreign.has(letters[at]) or (at == end and capitals.is_mark(letters[at])) { end = at + 1 }
    at += 1
  }

  end
}

pub fn list(foreign: Foreign, letters: [Char]) -> List<Passage> {
  claim describe_all(result, letters, find(foreign, letters))

  // Looking outward from each passage could cross the same long run of marks again and again.
  neighbors = letters.filter(capitals.is_neighbor)
  prove neighbors == neighbors_in(letters)
  var passages = List<Passage>(), at: Size = 0, passed: Size = 0
  spans = find(foreign, letters)
  for done, span in spans {
    invariant at == stretch_start(spans, done) and at <= letters.size
    invariant passed == neighbors_in(letters[..at]).size
    invariant describe_all(passages, letters, spans[..done])

    proof neighbors_around(letters, at, span.start)
    proof neighbors_around(letters, span.start, span.end)
    passed += letters[at..span.start].count(capitals.is_neighbor)
    follows_letter = is_letter_at(neighbors, passed - 1)
    passed += letters[span.start..span.end].count(capitals.is_neighbor)
    is_attached = follows_letter or is_letter_at(neighbors, passed)
    text = Text.from_chars(letters[span.start..span.end])
    prove text.char_list() == letters[span.start..span.end]
    prove characters_of(text) == letters[span.start..span.end]
    prove is_attached == passage_rules.is_attached(letters, span)
    passages.push(Passage { position: span.start, text, is_attached })
    at = span.end
  }

  passages
}

fn is_letter_at(characters: [Char], at: Int) -> Bool {
  characters.get(at) is some(c) and unicode.is_letter(c)
}
