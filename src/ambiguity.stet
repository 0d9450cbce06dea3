// Finds two sources with the same output, and tries them before they're shown to anyone.

import ./alphabet { Alphabet }
import ./codebook { Clash, Codebook }
import ./problems { Ambiguity }
import ./sardinas_patterson

pub fn find_clash(alphabet: Alphabet) -> Clash? {
  book = Codebook.of(alphabet) catch clash { return clash }
  sardinas_patterson.find_clash(book)
}

// A clash may use "ZH" where the letters around it call for "Zh", or the other way round. Its
// sources then don't convert alike, yet the reader couldn't be trusted with that table. So such a
// table does without all-caps spellings. Each letter is left with one, and any clash is real.
pub fn rule_out_false_clash(edit alphabet: Alphabet) {
  if alphabet.all_caps.is_empty() { return }
  if find_clash(alphabet) is some(clash) and not is_real(alphabet, clash) {
    alphabet.drop_all_caps()
  }
}

pub fn confirm(alphabet: Alphabet, clash: Clash) -> Ambiguity {
  claim is_real(alphabet, clash)
  claim result.first.char_list() == clash.first and result.second.char_list() == clash.second
  claim result.output == Text.from_chars(alphabet.spell(clash.first))

  if not is_real(alphabet, clash) { panic("the two sources of an ambiguity don't convert alike") }
  Ambiguity {
    first: Text.from_chars(clash.first),
    second: Text.from_chars(clash.second),
    output: Text.from_chars(alphabet.spell(clash.first)),
  }
}

fn is_real(alphabet: Alphabet, clash: Clash) -> Bool {
  clash.first != clash.second
    and alphabet.covers_all(clash.first)
    and alphabet.covers_all(clash.second)
    and alphabet.spell(clash.first) == alphabet.spell(clash.second)
}
