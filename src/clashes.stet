// Two sources that can be spelled alike, with what a proof needs to see that they are.

import ./alphabet { Alphabet }
import ./definitions/meaning { collide }

// Some letters. Only proofs keep the spelling that was chosen for each.
pub data Source {
  letters: List<Char> = [],
  spellings: ProofOnly<List<List<Char>>> = proof_only([]),
}

// Makes a source of the one letter that a spelling is read as.
pub fn Source.new(reading: [Char], spelling: [Char]) -> Source {
  Source { letters: reading, spellings: proof_only([spelling]) }
}

// Returns this source with one more letter.
pub fn Source.then(self, reading: [Char], spelling: [Char]) -> Source {
  claim result.letters == @letters + reading and result.spellings == @spellings + [spelling]
  claim result.output() == @output() + spelling

  Source { letters: @letters + reading, spellings: proof_only(@spellings + [spelling]) }
}

pub spec fn Source.output(self) -> [Char] { @spellings.flat_map(spelling => spelling) }

pub spec fn Source.is_spelled_by(self, alphabet: Alphabet) -> Bool {
  @spellings.size == @letters.size
    and every i in 0..@letters.size { alphabet.spells(@letters[i], @spellings[i]) }
}

pub data Clash { first: Source, second: Source }

// The sources differ, and come out alike if each capital may take either of its spellings.
pub spec fn Clash.is_possible(self, alphabet: Alphabet) -> Bool {
  @first.letters != @second.letters
    and @first.is_spelled_by(alphabet)
    and @second.is_spelled_by(alphabet)
    and @first.output() == @second.output()
}

// The sources differ, and come out alike as they're really written.
pub spec fn Clash.is_real(self, alphabet: Alphabet) -> Bool {
  collide(alphabet, @first.letters, @second.letters)
}

// Two sources could be spelled alike, but only with "ZH" where "Zh" is written, or the other way
// round.
pub spec fn has_false_clash(alphabet: Alphabet) -> Bool {
  opaque

  any clash: Clash { clash.is_possible(alphabet) and not clash.is_real(alphabet) }
}

// With one spelling for each letter, there's only one way to write a source.
pub proof fn possible_is_real(alphabet: Alphabet, clash: Clash) {
  require alphabet.all_caps.is_empty(), clash.is_possible(alphabet)
  claim clash.is_real(alphabet)

  prove alphabet.written_each(clash.first.letters) == clash.first.spellings
  prove alphabet.written_each(clash.second.letters) == clash.second.spellings
}
