// An alphabet's spellings in order, to find those that could match a text without trying them all.
// Unlike a Codebook, this can hold a spelling that two letters share.

import ./alphabet { Alphabet }

// A letter with one of its spellings.
pub data Piece { letter: Char, spelling: List<Char> }

pub type Pieces { pub readonly all: List<Piece>, sizes: List<Size> }
  claim every j in 0..@all.size {
    every i in 0..j { not (@all[j].spelling[..] < @all[i].spelling[..]) }
  }
  claim every piece in @all { @sizes.has(piece.spelling.size) }

// These are all of the alphabet's pieces, and no others.
pub spec fn Pieces.are_of(self, alphabet: Alphabet) -> Bool {
  every piece: Piece {
    @all.has(piece) == alphabet.spells(piece.letter, piece.spelling)
  }
}

pub fn Pieces.of(alphabet: Alphabet) -> Pieces {
  claim result.are_of(alphabet)

  Pieces(pieces_in(alphabet.spellings) + pieces_in(alphabet.all_caps))
}

pub fn Pieces.new(take all: List<Piece>) -> Pieces {
  claim every piece: Piece { result.all.has(piece) == (old all).has(piece) }

  var sizes = List<Size>()
  for piece in all { sizes.push_unique(piece.spelling.size) }
  all.sort_by(piece => piece.spelling[..])
  Pieces { all, sizes }
}

fn pieces_in(spellings: Map<Char, List<Char>>) -> List<Piece> {
  claim every piece: Piece {
    result.has(piece) == (spellings.get(piece.letter) == piece.spelling)
  }

  spellings.map((letter, spelling) => Piece { letter, spelling })
}

// The text begins with the piece's spelling, or the spelling with the text.
pub spec fn Piece.matches(self, text: [Char]) -> Bool {
  @spelling.is_prefix_of(text) or text.is_prefix_of(@spelling)
}

pub fn Pieces.matching(self, text: [Char]) -> List<Piece> {
  claim every piece in result { @all.has(piece) and piece.matches(text) }
  claim every piece in @all {
    if piece.matches(text) { result.has(piece) }
  }

  var found = List<Piece>()
  for tried, size in @sizes {
    invariant every piece in @all {
      if piece.spelling.size < text.size
          and piece.matches(text)
          and @sizes[..tried].has(piece.spelling.size) {
        found.has(piece)
      }
    }

    if size < text.size { found.extend(@spelled(text[..size])) }
  }

  found.extend(@beginning_with(text))
  found
}

fn Pieces.spelled(self, text: [Char]) -> [Piece] {
  claim every piece in result { @all.has(piece) and piece.spelling == text }
  claim every piece in @all {
    if piece.spelling == text { result.has(piece) }
  }

  rest = @from(text)
  rest[..rest.partition_point(piece => piece.spelling == text)]
}

fn Pieces.beginning_with(self, text: [Char]) -> [Piece] {
  claim every piece in result { @all.has(piece) and text.is_prefix_of(piece.spelling) }
  claim every piece in @all {
    if text.is_prefix_of(piece.spelling) { result.has(piece) }
  }

  rest = @from(text)
  rest[..rest.partition_point(piece => piece.spelling.starts_with(text))]
}

// Returns the pieces that don't sort before the text.
fn Pieces.from(self, text: [Char]) -> [Piece] {
  claim every piece in result { @all.has(piece) and not (piece.spelling[..] < text) }
  claim every piece in @all { piece.spelling[..] < text or result.has(piece) }
  claim every j in 0..result.size {
    every i in 0..j { not (result[j].spelling[..] < result[i].spelling[..]) }
  }

  @all[@all.partition_point(piece => piece.spelling[..] < text)..]
}
