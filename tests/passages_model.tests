// Compares foreign passages with a slow model, which is written from the rules in NOTES.md.

import translit { Passage, Reversible, Table, Unreadable }
import ./helpers { is_in }
import ./samples { separate_slowly, texts_of }

const rows: List<(Char, Str)> = [('с', "s"), ('х', "h"), ('ш', "sh"), ('’', "`")]
const plain = " '\u{301}"
const foreign = "hQ\u{300}"
const marks = "\u{300}\u{301}"
const replacements: List<Text> = ["s", "S", "h", "H", "sh", "Sh", "SH", "`", " ", "'", "\u{301}"]

fn converter_with(closing: Char) -> Reversible {
  Table(rows, keep: plain).reversible(separator: '-').with_foreign(foreign, '<', closing)
}

// The character is foreign, or between two that reach each other, or one of the marks on one.
fn is_in_passage(source: [Char], at: Int) -> Bool {
  for from in 0..=at {
    if not is_in(foreign, source[from]) { continue }
    if source[from + 1..at + 1].all(c => is_in(marks, c)) { return true }
    for to in at..source.size {
      if is_in(foreign, source[to]) and source[from..to].all(c => is_in(foreign + plain, c)) {
        return true
      }
    }
  }

  false
}

data Part { start: Int, end: Int, is_passage: Bool }

fn parts_of(source: [Char]) -> List<Part> {
  positions = List.filled_by(source.size, at => at)
  positions.chunks_by(at => is_in_passage(source, at)).map(run => {
    Part { start: run[0], end: run[0] + run.size, is_passage: is_in_passage(source, run[0]) }
  })
}

fn convert_slowly(text: Str, closing: Char) -> Text {
  // A table that keeps the foreign characters shows how each capital is spelled beside them.
  written = Table(rows, keep: plain + foreign).convert_one_way(text).char_list()
  source = text.char_list()
  var pieces = List<Text>(), at = 0
  for letter in source {
    size = if is_in("шШ", letter) { 2 } else { 1 }
    pieces.push(Text.from_chars(written[at..at + size]))
    at += size
  }

  var output = ""
  for part in parts_of(source) {
    output.add(
      if part.is_passage {
        "<{Text.from_chars(source[part.start..part.end])}{closing}"
      } else {
        separate_slowly(replacements, pieces[part.start..part.end])
      }
    )
  }

  output
}

fn list_slowly(source: [Char]) -> List<Passage> {
  parts_of(source).filter(part => part.is_passage).map(part => {
    before = source[..part.start].last_where(c => not is_in("'’" + marks, c))
    after = source[part.end..].first_where(c => not is_in("'’" + marks, c))
    Passage {
      position: part.start,
      text: Text.from_chars(source[part.start..part.end]),
      is_attached: (before is not none and before != ' ') or (after is not none and after != ' '),
    }
  })
}

fn expect_as_modeled(converter: Reversible, source: Str, closing: Char) {
  output = converter.convert(source)
  expect output == convert_slowly(source, closing)
  expect converter.restore(output) == source
  expect converter.passages(source) == list_slowly(source.char_list())
}

const source_letters = "схШ’ '\u{301}hQ\u{300}"

test "every short source with passages is converted and listed as the model says, and restores" {
  closing = each('>', '<')
  converter = converter_with(closing)
  for source in texts_of(source_letters, 4) { expect_as_modeled(converter, source, closing) }
}

type Choice = Int where 0 <= it < 10
type Choices = List<Choice> where it.size <= 14

test "a longer source with passages is converted and listed as the model says, and restores" (
  choices: Choices,
) {
  source = Text.from_chars(choices.map(choice => source_letters.char_list()[choice]))
  expect_as_modeled(converter_with('>'), source, '>')
}

// Returns the furthest position that a reading of the text gets to from this one.
fn furthest_reading(text: [Char], at: Int, closing: Char) -> Int {
  var furthest = at
  for end in at + 1..=text.size {
    piece = text[at..end]
    is_passage = piece.size >= 2
      and piece.first() == '<'
      and piece.last() == closing
      and piece[1..piece.size - 1].all(c => is_in(foreign + plain, c))
    if is_passage or piece == ['-'] or replacements.has(Text.from_chars(piece)) {
      furthest = max(furthest, furthest_reading(text, end, closing))
    }
  }

  furthest
}

test "every short stored text is readable just as far as the model says" {
  closing = each('>', '<')
  converter = converter_with(closing)
  for text in texts_of("shQ -<{closing}", 5) {
    position = furthest_reading(text.char_list(), 0, closing)
    if position == text.char_count() {
      _ = converter.restore(text)
    } else {
      expect converter.restore(text) fails Unreadable(found) and found.position == position
    }
  }
}

// Returns the message that's true of a text that no reading gets any further into.
fn reason_at(text: [Char], at: Int, closing: Char) -> Text {
  rest = Text.from_chars(text[at..])
  if rest.strip_prefix("<") is some(opened) {
    (inside, after) = opened.cut_text("{closing}")
    expect after is none or inside.char_list().any(c => not is_in(foreign + plain, c))
    return "the passage at {at} is unclosed, or holds a character that it can't"
  }

  expect not replacements.any(replacement => rest.starts_with(replacement))
  "no replacement in the table matches the text at {at}"
}

test "every short stored text that's unreadable is given a reason that's true of it" {
  closing = each('>', '<')
  converter = converter_with(closing)
  for text in texts_of("shQ -<{closing}", 5) {
    _ = converter.restore(text) catch Unreadable(found) {
      expect "{found}" == reason_at(text.char_list(), found.position, closing)
      continue
    }
  }
}

test "whatever converted or restored without foreign characters gives the same answer with them" {
  before = Table(rows, keep: plain).reversible(separator: '-')
  after = converter_with('>')
  for source in texts_of("схшШ’ \u{301}", 4) {
    expect after.convert(source) == before.convert(source)
  }

  for text in texts_of("shSH -", 5) { expect after.restore(text) == before.restore(text) }
}
