// Finds two sources with the same output.

import ./alphabet { Alphabet }
import ./clashes { Clash, has_false_clash }
import ./codebook { Codebook }
import ./meaning { is_one_to_one }
import ./problems { Ambiguity }
import ./round_trip
import ./sardinas_patterson

pub fn find_clash(alphabet: Alphabet) -> Clash? {
  claim if result is some(clash) { clash.is_possible(alphabet) }
  claim if result is none { is_one_to_one(alphabet) }

  book = Codebook.of(alphabet) catch clash { return clash }
  clash = sardinas_patterson.find_clash(book)
  proof if clash is none { round_trip.unambiguous_is_one_to_one(alphabet, book) }
  clash
}

// If the search finds a clash, its sources really convert alike.
pub spec fn has_no_false_alarm(alphabet: Alphabet) -> Bool {
  alphabet.all_caps.is_empty()
    or (if find_clash(alphabet) returns some(clash) { clash.is_real(alphabet) })
}

// The alphabet is the given one, less its all caps if the search finds a false clash in that.
pub spec fn is_settled(alphabet: Alphabet, given: Alphabet) -> Bool {
  identical(alphabet.spellings, given.spellings)
    and if has_no_false_alarm(given) {
      identical(alphabet.all_caps, given.all_caps)
    } else {
      alphabet.all_caps.is_empty()
    }
}

// A clash may use "ZH" where the letters around it call for "Zh", or the other way round. Its
// sources then don't convert alike, yet the reader couldn't be trusted with that table. So such a
// table does without all-caps spellings. Each letter is left with one, and any clash is real.
pub fn rule_out_false_clash(edit alphabet: Alphabet) {
  claim has_no_false_alarm(alphabet)
  claim identical(alphabet.all_caps, old alphabet.all_caps)
    or (alphabet.all_caps.is_empty() and has_false_clash(old alphabet))
  claim is_settled(alphabet, old alphabet)

  if alphabet.all_caps.is_empty() { return }
  if find_clash(alphabet) is some(clash) and not converts_alike(alphabet, clash) {
    alphabet.drop_all_caps()
  }
}

fn converts_alike(alphabet: Alphabet, clash: Clash) -> Bool {
  proved require clash.is_possible(alphabet)
  claim result == clash.is_real(alphabet)

  alphabet.spell(clash.first.letters) == alphabet.spell(clash.second.letters)
}

// Turns the clash that the search found into texts that can be shown.
pub fn report(alphabet: Alphabet, clash: Clash) -> Ambiguity {
  proved require clash.is_possible(alphabet)
  proved require alphabet.all_caps.is_empty() or clash.is_real(alphabet)
  claim result.first != result.second and not is_one_to_one(alphabet)
  claim result.first.char_list() == clash.first.letters
    and result.second.char_list() == clash.second.letters
  claim result.output == Text.from_chars(alphabet.spell(clash.first.letters))
  claim result.output.char_list() == alphabet.written(clash.second.letters)

  proof if alphabet.all_caps.is_empty() { clashes.possible_is_real(alphabet, clash) }
  Ambiguity {
    first: Text.from_chars(clash.first.letters),
    second: Text.from_chars(clash.second.letters),
    output: Text.from_chars(alphabet.spell(clash.first.letters)),
  }
}
