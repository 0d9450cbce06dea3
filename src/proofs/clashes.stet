// Why a clash can't be false without all caps.

part of clashes

// With one spelling for each letter, there's only one way to write a source.
pub proof fn possible_is_real(alphabet: Alphabet, clash: Clash) {
  require alphabet.all_caps.is_empty(), clash.is_possible(alphabet)
  claim clash.is_real(alphabet)

  prove alphabet.written_each(clash.first.letters) == clash.first.spellings
  prove alphabet.written_each(clash.second.letters) == clash.second.spellings
}
