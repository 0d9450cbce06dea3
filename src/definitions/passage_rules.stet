// Which parts of a source are its passages, for claims to use. None of this runs.

import unicode
import ../foreign { Foreign }
import ../passages { Passage, Span }
import ./rules { characters_of, is_combining, neighbors_in }

pub spec fn is_passage(foreign: Foreign, letters: [Char], start: Int, end: Int) -> Bool {
  0 <= start < end <= letters.size
    and foreign.has(letters[start])
    and (every at in start..end { foreign.has(letters[at]) or foreign.is_plain(letters[at]) })
    and ends_in_foreign(foreign, letters, start, end)
    and not can_go_on(foreign, letters, end)
}

// Only combining marks come after the last foreign character.
pub spec fn ends_in_foreign(foreign: Foreign, letters: [Char], start: Int, end: Int) -> Bool {
  0 <= start and end <= letters.size and any last in start..end {
    foreign.has(letters[last]) and every at in last + 1..end { is_combining(letters[at]) }
  }
}

// A plain mark comes next, or a foreign character can be reached through plain ones.
spec fn can_go_on(foreign: Foreign, letters: [Char], end: Int) -> Bool {
  0 <= end < letters.size
    and ((foreign.is_plain(letters[end]) and is_combining(letters[end]))
      or any next in end..letters.size {
        foreign.has(letters[next]) and every at in end..next { foreign.is_plain(letters[at]) }
      })
}

// Stretch `i` comes just before passage `i`, and the last stretch comes after them all.
pub spec fn stretch_start(spans: [Span], i: Int) -> Int {
  if 0 < i <= spans.size { spans[i - 1].end } else { 0 }
}

pub spec fn stretch_end(letters: [Char], spans: [Span], i: Int) -> Int {
  if 0 <= i < spans.size { spans[i].start } else { letters.size }
}

pub spec fn is_stretch(foreign: Foreign, letters: [Char], start: Int, end: Int) -> Bool {
  0 <= start <= end <= letters.size and every at in start..end { not foreign.has(letters[at]) }
}

// The spans are passages, in order, and no foreign character is outside them.
pub spec fn are_passages(foreign: Foreign, letters: [Char], spans: [Span]) -> Bool {
  (every span in spans { is_passage(foreign, letters, span.start, span.end) })
    and every i in 0..=spans.size {
      is_stretch(foreign, letters, stretch_start(spans, i), stretch_end(letters, spans, i))
    }
}

// Apostrophes and marks aside, the character just before the span or just after it is a letter.
pub spec fn is_attached(letters: [Char], span: Span) -> Bool {
  span.start <= span.end <= letters.size
    and ((neighbors_in(letters[..span.start]).last() is some(before) and unicode.is_letter(before))
      or (neighbors_in(letters[span.end..]).first() is some(after) and unicode.is_letter(after)))
}

pub spec fn describes(passage: Passage, letters: [Char], span: Span) -> Bool {
  span.start <= span.end <= letters.size
    and passage.position == span.start
    and characters_of(passage.text) == letters[span.start..span.end]
    and passage.is_attached == is_attached(letters, span)
}

pub spec fn describe_all(listed: [Passage], letters: [Char], spans: [Span]) -> Bool {
  listed.size == spans.size and every i in 0..spans.size { describes(listed[i], letters, spans[i]) }
}
