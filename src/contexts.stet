// Follows the rule for all caps through a source that grows by a letter at a time.

import ./alphabet { Alphabet }
import ./capitals { Case, calls_for_all_caps, case_of, is_neighbor }
import ./definitions/rules { neighbors_in }
import ./pieces { Piece }

part proofs/contexts

// What matters about a source so far: whether it ends in a capital, and what may come next if it's
// to be spelled as it has been. After "ZH" at the start of a word, that's only a capital.
pub data Context {
  follows_capital: Bool = false,
  allows_capital: Bool = true,
  allows_small: Bool = true,
  allows_neither: Bool = true,
}

pub fn Context.allows(self, next: Case) -> Bool {
  match next {
    :capital => @allows_capital
    :small => @allows_small
    :neither => @allows_neither
  }
}

// Returns the context after one more piece. It allows nothing if that piece is never written here.
pub fn Context.then(self, alphabet: Alphabet, piece: Piece) -> Context {
  Context {
    follows_capital: if is_neighbor(piece.letter) {
      case_of(piece.letter) is :capital
    } else {
      @follows_capital
    },
    allows_capital: @allows_piece(alphabet, piece, :capital),
    allows_small: @allows_piece(alphabet, piece, :small),
    allows_neither: @allows_piece(alphabet, piece, :neither),
  }
}

// Returns true if the piece's letter may come here, before `next`, and is then spelled that way.
fn Context.allows_piece(self, alphabet: Alphabet, piece: Piece, next: Case) -> Bool {
  is_all_caps = alphabet.all_caps.get(piece.letter) == piece.spelling
  @allows(if is_neighbor(piece.letter) { case_of(piece.letter) } else { next })
    and is_all_caps
      == (alphabet.all_caps.has(piece.letter) and calls_for_all_caps(@follows_capital, next))
}

pub fn Context.is_dead_end(self) -> Bool {
  not (@allows_capital or @allows_small or @allows_neither)
}
