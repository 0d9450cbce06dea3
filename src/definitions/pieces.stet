// When a piece matches a text.

part of pieces

// The text begins with the spelling, or the spelling with the text.
pub spec fn is_match(spelling: [Char], text: [Char]) -> Bool {
  spelling.is_prefix_of(text) or text.is_prefix_of(spelling)
}

pub spec fn Piece.matches(self, text: [Char]) -> Bool { is_match(@spelling, text) }
