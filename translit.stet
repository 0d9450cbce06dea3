// Converts between alphabets by a table of letters and their replacements.

pub module

import ./src/alphabet { Alphabet }
import ./src/ambiguity
import ./src/problems

pub type RepeatedLetter = problems.RepeatedLetter
pub type Ambiguity = problems.Ambiguity
pub type Missing = problems.Missing
pub type MissingCharacter = problems.MissingCharacter

// A table of letters and their replacements, which may or may not be reversible.
pub type Table { alphabet: Alphabet }

// Each row is a letter and its replacement, and each character of `keep` stands for itself.
// A small letter's row covers its capital too, if its replacement can be capitalized.
pub fn Table.new(rows: [(Char, Str)], keep: Str = "") -> Table fails RepeatedLetter {
  Table { alphabet: Alphabet.new(rows, keep) }
}

// Replaces each letter, whether or not the result could be read back.
pub fn Table.convert_one_way(self, text: Str) -> Text fails Missing {
  letters = text.char_list()
  problems.check_known(letters, letter => @alphabet.covers(letter))
  Text.from_chars(@alphabet.spell(letters))
}

// Returns two sources that `convert_one_way` can't tell apart, or none if there are no such two.
pub fn Table.ambiguity(self) -> Ambiguity? {
  ambiguity.confirm(@alphabet, try ambiguity.find_clash(@alphabet))
}
