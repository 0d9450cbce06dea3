// An alphabet's spellings in order, to find those that could match a text without trying them all.
// Unlike a Codebook, this can hold a spelling that two letters share.

import ./alphabet { Alphabet }

// A letter with one of its spellings.
pub data Piece { letter: Char, spelling: List<Char> }

pub type Pieces { pub readonly all: List<Piece>, sizes: List<Size> }

pub fn Pieces.of(alphabet: Alphabet) -> Pieces {
  all = pieces_in(alphabet.spellings) + pieces_in(alphabet.all_caps)
  var sizes = List<Size>()
  for piece in all { sizes.push_unique(piece.spelling.size) }
  Pieces { all: all.sorted_by(piece => piece.spelling[..]), sizes }
}

fn pieces_in(spellings: Map<Char, List<Char>>) -> List<Piece> {
  spellings.map((letter, spelling) => Piece { letter, spelling })
}

// Returns the pieces that the text begins with, and those that begin with the text.
pub fn Pieces.matching(self, text: [Char]) -> List<Piece> {
  var found = List<Piece>()
  for size in @sizes {
    if size < text.size { found.extend(@spelled(text[..size])) }
  }

  found.extend(@beginning_with(text))
  found
}

fn Pieces.spelled(self, text: [Char]) -> [Piece] {
  rest = @from(text)
  rest[..rest.partition_point(piece => piece.spelling == text)]
}

fn Pieces.beginning_with(self, text: [Char]) -> [Piece] {
  rest = @from(text)
  rest[..rest.partition_point(piece => piece.spelling.starts_with(text))]
}

// Returns the pieces that don't sort before the text.
fn Pieces.from(self, text: [Char]) -> [Piece] {
  @all[@all.partition_point(piece => piece.spelling[..] < text)..]
}
