// Letters and their spellings, sorted to find those that could match a text without trying them
// all. They may come from an Alphabet or a Codebook, and two letters may share a spelling.

part definitions/pieces

// A letter with one of its spellings.
pub data Piece { letter: Char, spelling: List<Char> }

pub type Pieces { pub readonly all: List<Piece>, sizes: List<Size> }
  claim every j in 0..@all.size {
    every i in 0..j { not (@all[j].spelling[..] < @all[i].spelling[..]) }
  }
  claim every piece in @all { @sizes.has(piece.spelling.size) }

pub fn Pieces.new(take all: List<Piece>) -> Pieces {
  claim every piece: Piece { result.all.has(piece) == (old all).has(piece) }

  var sizes = List<Size>()
  for piece in all { sizes.push_unique(piece.spelling.size) }
  all.sort_by(piece => piece.spelling[..])
  Pieces { all, sizes }
}

pub fn Pieces.matching(self, text: [Char]) -> List<Piece> {
  claim every piece in result { @all.has(piece) and piece.matches(text) }
  claim every piece in @all {
    if piece.matches(text) { result.has(piece) }
  }

  var found = List<Piece>()
  for tried, size in @sizes {
    invariant every piece in @all {
      if piece.spelling.size < text.size
          and piece.matches(text)
          and @sizes[..tried].has(piece.spelling.size) {
        found.has(piece)
      }
    }

    if size < text.size { found.extend(@spelled(text[..size])) }
  }

  found.extend(@beginning_with(text))
  found
}

fn Pieces.spelled(self, text: [Char]) -> [Piece] {
  claim every piece in result { @all.has(piece) and piece.spelling == text }
  claim every piece in @all {
    if piece.spelling == text { result.has(piece) }
  }

  rest = @from(text)
  rest[..rest.partition_point(piece => piece.spelling == text)]
}

fn Pieces.beginning_with(self, text: [Char]) -> [Piece] {
  claim every piece in result { @all.has(piece) and text.is_prefix_of(piece.spelling) }
  claim every piece in @all {
    if text.is_prefix_of(piece.spelling) { result.has(piece) }
  }

  rest = @from(text)
  rest[..rest.partition_point(piece => piece.spelling.starts_with(text))]
}

// Returns the pieces that don't sort before the text.
fn Pieces.from(self, text: [Char]) -> [Piece] {
  claim every piece in result { @all.has(piece) and not (piece.spelling[..] < text) }
  claim every piece in @all { piece.spelling[..] < text or result.has(piece) }
  claim every j in 0..result.size {
    every i in 0..j { not (result[j].spelling[..] < result[i].spelling[..]) }
  }

  @all[@all.partition_point(piece => piece.spelling[..] < text)..]
}
