// Finds two sources with the same output.

import ./alphabet { Alphabet }
import ./clashes { Clash, has_false_clash }
import ./codebook { Codebook }
import ./collisions { Collision }
import ./definitions/meaning { collide, is_one_to_one }
import ./problems { Ambiguity }
import ./proofs/round_trip
import ./sardinas_patterson

part definitions/ambiguity

pub fn find_clash(alphabet: Alphabet) -> Clash? {
  claim if result is some(clash) { clash.is_possible(alphabet) }
  claim if result is none { is_one_to_one(alphabet) }

  book = Codebook.of(alphabet) catch clash { return clash }
  clash = sardinas_patterson.find_clash(book)
  proof if clash is none { round_trip.unambiguous_is_one_to_one(alphabet, book) }
  clash
}

// A clash may use "ZH" where the letters around it call for "Zh", or the other way round. If every
// clash does, the table has no ambiguity, yet the reader couldn't be trusted with it. So such a
// table does without all-caps spellings. Each letter is left with one, and any clash is real.
pub fn rule_out_false_alarm(edit alphabet: Alphabet) {
  claim has_no_false_alarm(alphabet)
  claim is_settled(alphabet, old alphabet)

  if alphabet.all_caps.is_empty() { return }
  if find_clash(alphabet) is some(clash) and find_collision(alphabet, clash) is none {
    alphabet.drop_all_caps()
  }
}

// Returns the sources of the clash if they really convert alike, and otherwise any two that do.
fn find_collision(alphabet: Alphabet, clash: Clash) -> Collision? {
  proved require clash.is_possible(alphabet)
  claim (result is none) == is_one_to_one(alphabet)
  claim if result is some(found) { collide(alphabet, found.first, found.second) }
  claim if clash.is_real(alphabet) {
    result == Collision { first: clash.first.letters, second: clash.second.letters }
  }

  (first, second) = (clash.first.letters, clash.second.letters)
  if alphabet.spell(first) == alphabet.spell(second) { return Collision { first, second } }
  collisions.find(alphabet)
}

// Returns texts that can be shown, given the clash that the search found.
pub fn report(alphabet: Alphabet, clash: Clash) -> Ambiguity {
  proved require clash.is_possible(alphabet)
  proved require alphabet.all_caps.is_empty() or not is_one_to_one(alphabet)
  claim result.first != result.second and not is_one_to_one(alphabet)
  claim collide(alphabet, result.first.char_list(), result.second.char_list())
  claim if clash.is_real(alphabet) {
    result.first.char_list() == clash.first.letters
      and result.second.char_list() == clash.second.letters
  }

  claim result.output == Text.from_chars(alphabet.spell(result.first.char_list()))
  claim result.output.char_list() == alphabet.written(result.second.char_list())

  proof if alphabet.all_caps.is_empty() { clashes.possible_is_real(alphabet, clash) }
  found = find_collision(alphabet, clash) else panic("a Table that has a clash has a real one")
  Ambiguity {
    first: Text.from_chars(found.first),
    second: Text.from_chars(found.second),
    output: Text.from_chars(alphabet.spell(found.first)),
  }
}
