// Puts a separator between letters that would run together.
//
// Two letters run together if some reading of the whole text takes a spelling that lies across the
// boundary between them. Once those boundaries are marked, a wrong reading can only cut a letter's
// spelling into shorter ones, and the reader rules that out by taking the longest.

import ./codebook { Codebook }
import ./definitions/meaning { end_from, is_crossed, joined, separated, stretch_of }
import ./reading

pub fn join(book: Codebook, spellings: [[Char]], separator: Char?) -> List<Char> {
  proved require every spelling in spellings { spelling.size > 0 }
  claim result == stretch_of(book, spellings, separator)

  match separator {
    some(chosen) => separate(book, spellings, chosen)
    none => spellings.flat_map(spelling => spelling)
  }
}

fn separate(book: Codebook, spellings: [[Char]], separator: Char) -> List<Char> {
  spec plain = joined(spellings)

  proved require every spelling in spellings { spelling.size > 0 }
  claim result == separated(book, plain, 0, spellings, separator)

  crossed = crossed_positions(book, spellings.flat_map(spelling => spelling))
  var text = List<Char>(), at: Size = 0
  for done, spelling in spellings {
    invariant at + joined(spellings[done..]).size == plain.size
    invariant text + separated(book, plain, at, spellings[done..], separator)
      == separated(book, plain, 0, spellings, separator)

    prove spellings[done..][1..] == spellings[done + 1..]
    prove joined(spellings[done..]) == spelling + joined(spellings[done + 1..])
    if crossed[at] { text.push(separator) }
    text.extend(spelling)
    at += spelling.size
  }

  text
}

// For each position, returns whether some reading of the text has it in the middle of a spelling.
fn crossed_positions(book: Codebook, text: [Char]) -> List<Bool> {
  claim result.size == text.size
  claim every at in 0..text.size { result[at] == is_crossed(book, text, at) }

  is_reached = reading.readable_prefixes(book, text)
  sizes = reading.first_sizes(book, text)
  var crossed = List<Bool>(), furthest_end: Size = 0
  for at in 0..text.size {
    invariant crossed.size == at
      and every done in 0..at { crossed[done] == is_crossed(book, text, done) }
    invariant every start in 0..at { end_from(book, text, start) <= furthest_end }
    invariant furthest_end == 0
      or any start in 0..at { end_from(book, text, start) == furthest_end }

    crossed.push(at < furthest_end)
    if is_reached[at] { furthest_end = max(furthest_end, at + sizes[at]) }
  }

  crossed
}
