// Finds the spellings of a codebook that match each dangling suffix of a search.

import ./codebook { Codebook }
import ./pieces { Piece, Pieces, is_match }

part definitions/matcher

// Sorting the spellings costs about as much as scanning them this many times. Most searches end
// sooner, so they're only sorted once a search has got that far.
const scans_before_sorting = 200

pub type Matcher {
  book: read Codebook,
  scans_left: Size = scans_before_sorting,
  sorted: Pieces? = none,
}
  claim if @sorted is some(pieces) { has_spellings_of(pieces, @book) }

pub fn Matcher.new(book: Codebook) -> Matcher { Matcher { book } }

// Returns where the book has each spelling that matches. They're in the book's order, since that
// decides which of several clashes is found.
pub fn Matcher.find_matches(edit self, suffix: [Char]) -> List<Int> {
  proved require @book.is_of_letters()
  claim are_matches(@book, suffix, result) and identical(@book, old @book)

  if @sorted is none {
    if @scans_left > 0 { @scans_left -= 1 } else { @sorted = sort(@book) }
  }

  match @sorted {
    some(sorted) => look_up(@book, sorted, suffix)
    none => scan(@book, suffix)
  }
}

fn scan(book: Codebook, suffix: [Char]) -> List<Int> {
  claim are_matches(book, suffix, result)

  var positions = List<Int>()
  for at in 0..book.readings.size {
    if begin_alike(book.readings.key_at(at), suffix) { positions.push(at) }
  }

  positions
}

fn begin_alike(spelling: [Char], suffix: [Char]) -> Bool {
  claim result == is_match(spelling, suffix)

  for at in 0..min(spelling.size, suffix.size) {
    if spelling[at] != suffix[at] { return false }
  }

  true
}

fn sort(book: Codebook) -> Pieces {
  proved require book.is_of_letters()
  claim has_spellings_of(result, book)

  Pieces(book.readings.map((spelling, reading) => Piece { letter: reading[0], spelling }))
}

fn look_up(book: Codebook, sorted: Pieces, suffix: [Char]) -> List<Int> {
  proved require has_spellings_of(sorted, book)
  claim are_matches(book, suffix, result)

  sorted.matching(suffix).filter_map(piece => book.readings.position(piece.spelling)).sorted()
}
