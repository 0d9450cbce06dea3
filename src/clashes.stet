// Two sources that can be spelled alike, with what a proof needs to see that they are.

import ./alphabet { Alphabet }
import ./definitions/meaning { collide }

part definitions/clashes, proofs/clashes

// Some letters. Only proofs keep the spelling that was chosen for each.
pub data Source {
  letters: List<Char> = [],
  spellings: ProofOnly<List<List<Char>>> = proof_only([]),
}

// Makes a source of the one letter that a spelling is read as.
pub fn Source.new(reading: [Char], spelling: [Char]) -> Source {
  Source { letters: reading, spellings: proof_only([spelling]) }
}

// Returns this source with one more letter.
pub fn Source.then(self, reading: [Char], spelling: [Char]) -> Source {
  claim result.letters == @letters + reading and result.spellings == @spellings + [spelling]
  claim result.output() == @output() + spelling

  Source { letters: @letters + reading, spellings: proof_only(@spellings + [spelling]) }
}

pub data Clash { first: Source, second: Source }
