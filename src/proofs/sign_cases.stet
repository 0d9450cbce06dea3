// Why the cases of signs can be worked out from the text around them.

import ../definitions/sign_rules { is_misplaced, lowered, recased, sign_neighbors_in }
import ../signs { Signs }

pub proof fn lowered_stays(signs: Signs, letters: [Char]) {
  claim lowered(signs, lowered(signs, letters)) == lowered(signs, letters)
}

// If no sign of a source is misplaced, then their cases can be worked out from the rest of it.
pub proof fn cases_come_back(signs: Signs, source: [Char], read: [Char]) {
  require lowered(signs, read) == lowered(signs, source)
  require every at in 0..source.size { not is_misplaced(signs, source, at) }
  claim recased(signs, read) == source

  prove every at in 0..source.size { recased(signs, read)[at] == source[at] } by {
    same_sign_neighbors(signs, source[..at], read[..at])
    same_sign_neighbors(signs, source[at + 1..], read[at + 1..])
  }
}

proof fn same_sign_neighbors(signs: Signs, a: [Char], b: [Char]) {
  require lowered(signs, a) == lowered(signs, b)
  decreases a.size
  claim sign_neighbors_in(signs, a) == sign_neighbors_in(signs, b)

  if a.size > 0 { same_sign_neighbors(signs, a[1..], b[1..]) }
}

pub proof fn sign_neighbors_around(signs: Signs, letters: [Char], at: Int) {
  require 0 <= at < letters.size
  claim sign_neighbors_in(signs, letters[..at + 1])
    == sign_neighbors_in(signs, letters[..at]) + sign_neighbors_in(signs, [letters[at]])
  claim sign_neighbors_in(signs, letters)
    == sign_neighbors_in(signs, letters[..at + 1]) + sign_neighbors_in(signs, letters[at + 1..])
}
