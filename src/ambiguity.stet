// Finds two sources with the same output, and tries them before they're shown to anyone.

import ./alphabet { Alphabet }
import ./codebook { Clash, Codebook }
import ./problems { Ambiguity }
import ./sardinas_patterson

pub fn find_clash(alphabet: Alphabet) -> Clash? {
  book = Codebook.of(alphabet) catch clash { return clash }
  sardinas_patterson.find_clash(book)
}

pub fn confirm(alphabet: Alphabet, clash: Clash) -> Ambiguity {
  if not is_real(alphabet, clash) { panic("the two sources of an ambiguity don't convert alike") }
  Ambiguity {
    first: Text.from_chars(clash.first),
    second: Text.from_chars(clash.second),
    output: Text.from_chars(alphabet.spell(clash.first)),
  }
}

fn is_real(alphabet: Alphabet, clash: Clash) -> Bool {
  clash.first != clash.second and alphabet.spell(clash.first) == alphabet.spell(clash.second)
}
