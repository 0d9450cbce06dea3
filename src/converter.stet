// The steps that a converter's public calls are made of.

part of translit

import ./brackets
import ./reading
import ./separators

fn Reversible.can_convert(self, letter: Char) -> Bool {
  claim result == @accepts(letter)

  @alphabet.covers(letter) or (@foreign is some(foreign) and foreign.has(letter))
}

// A sign can only be stored in the case that `restore` would give it.
fn Reversible.check_source(self, letters: [Char]) fails Missing {
  claim succeeds == @accepts_all(letters)
  claim if fails missing { @is_true_report(missing, letters) }

  var missing = problems.find_unknown(letters, letter => @can_convert(letter))
  spec unknown = missing
  misplaced = @signs.find_misplaced(letters)
  problems.merge(edit missing, misplaced)
  proof @merged_is_exact(letters, unknown, misplaced, missing)
  if not missing.characters.is_empty() { fail missing }
}

fn Reversible.write(self, letters: [Char]) -> List<Char> {
  proved require @accepts_all(letters)
  claim result == @stored(letters)
    and @restores_as(result, letters)
    and @is_faithful(result, letters)

  proof @stored_reads_back(letters)
  match @foreign {
    some(foreign) => brackets.write(@alphabet, @book, @separator, foreign, letters)
    none => separators.join(@book, @alphabet.spell_each(letters), @separator)
  }
}

fn Reversible.can_read(self, character: Char) -> Bool {
  claim result == @knows(character)

  @book.has_character(character)
    or (@foreign is some(foreign) and foreign.is_foreign_or_bracket(character))
}

fn Reversible.check_stored(self, text: [Char]) fails Missing {
  claim succeeds == every character in text { @knows(character) }
  claim if fails missing { missing.is_exact(text, (_, character) => @knows(character)) }
  claim if fails { not @is_restorable(text) }

  proof @restorable_is_known(text)
  problems.check_known(text, character => @can_read(character))
}

fn Reversible.read_back(self, text: [Char]) -> List<Char> fails Unreadable {
  claim succeeds == @is_restorable(text)
  claim if succeeds { result == @original_of(text) }
  claim if fails unreadable { @stops_at(text, unreadable) }

  match @foreign {
    some(foreign) => brackets.read_back(@book, foreign, text)
    none => reading.read_back(@book, text)
  }
}
