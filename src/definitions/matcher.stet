// Which of a codebook's spellings match a suffix.

part of matcher

// These are the positions in the book of all the spellings that match, and of no others.
pub spec fn are_matches(book: Codebook, suffix: [Char], positions: [Int]) -> Bool {
  (every at in positions {
    0 <= at < book.readings.size and is_match(book.readings.key_at(at), suffix)
  })
    and every at in 0..book.readings.size {
      if is_match(book.readings.key_at(at), suffix) { positions.has(at) }
    }
}

spec fn has_spellings_of(pieces: Pieces, book: Codebook) -> Bool {
  every spelling, _ in book.readings {
    any piece in pieces.all { piece.spelling == spelling }
  }
}
