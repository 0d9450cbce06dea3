// When a clash is possible, and when it is real or false.

part of clashes

pub spec fn Source.output(self) -> [Char] { @spellings.flat_map(spelling => spelling) }

pub spec fn Source.is_spelled_by(self, alphabet: Alphabet) -> Bool {
  @spellings.size == @letters.size
    and every i in 0..@letters.size { alphabet.spells(@letters[i], @spellings[i]) }
}

// The sources differ, and come out alike if each capital may take either of its spellings.
pub spec fn Clash.is_possible(self, alphabet: Alphabet) -> Bool {
  @first.letters != @second.letters
    and @first.is_spelled_by(alphabet)
    and @second.is_spelled_by(alphabet)
    and @first.output() == @second.output()
}

// The sources differ, and come out alike as they're really written.
pub spec fn Clash.is_real(self, alphabet: Alphabet) -> Bool {
  collide(alphabet, @first.letters, @second.letters)
}

// Two sources could be spelled alike, but only with "ZH" where "Zh" is written, or the other way
// round.
pub spec fn has_false_clash(alphabet: Alphabet) -> Bool {
  opaque

  any clash: Clash { clash.is_possible(alphabet) and not clash.is_real(alphabet) }
}
