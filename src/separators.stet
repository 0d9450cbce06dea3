// Puts a separator between letters that would run together.
//
// Two letters run together if some reading of the whole text takes a spelling that lies across the
// boundary between them. Once those boundaries are marked, a wrong reading can only cut a letter's
// spelling into shorter ones, and the reader rules that out by taking the longest.

import ./codebook { Codebook }
import ./reading

pub fn join(book: Codebook, spellings: [[Char]], separator: Char) -> List<Char> {
  is_crossed = crossed_positions(book, spellings.flat_map(spelling => spelling))
  var text = List<Char>(), at: Size = 0
  for spelling in spellings {
    if is_crossed[at] { text.push(separator) }
    text.extend(spelling)
    at += spelling.size
  }

  text
}

// For each position, returns whether some reading of the text has it in the middle of a spelling.
fn crossed_positions(book: Codebook, text: [Char]) -> List<Bool> {
  is_reached = reading.readable_prefixes(book, text)
  sizes = reading.first_sizes(book, text)
  var is_crossed = List<Bool>(), furthest_end: Size = 0
  for at in 0..text.size {
    is_crossed.push(at < furthest_end)
    if is_reached[at] { furthest_end = max(furthest_end, at + sizes[at]) }
  }

  is_crossed
}
