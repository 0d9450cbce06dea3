// The characters that a converter copies as they are, and the brackets that it puts around them.

import ./alphabet { Alphabet }
import ./codebook { Codebook }
import ./problems { Conflict }

part definitions/foreign

pub type Foreign {
  characters: Set<Char>,
  // The characters that the table replaces with themselves, which a passage may also hold.
  plain: Set<Char>,
  pub readonly opening: Char,
  pub readonly closing: Char,
}

// A listed character that the alphabet covers isn't foreign.
pub fn Foreign.new(alphabet: Alphabet, listed: [Char], opening: Char, closing: Char) -> Foreign {
  claim every c: Char { result.has(c) == (listed.has(c) and not alphabet.covers(c)) }
  claim result.goes_with(alphabet) and result.opening == opening and result.closing == closing

  characters = Set.of(listed.filter(c => not alphabet.covers(c)))
  plain = Set.of(alphabet.spellings.keys().filter(c => alphabet.spellings[c] == [c]))
  Foreign { characters, plain, opening, closing }
}

// Leaves out the characters that the alphabet has come to cover.
pub fn Foreign.for_alphabet(self, alphabet: Alphabet) -> Foreign {
  claim every c: Char { result.has(c) == (@has(c) and not alphabet.covers(c)) }
  claim result.goes_with(alphabet) and result.opening == @opening and result.closing == @closing

  Foreign(alphabet, @characters.keys(), @opening, @closing)
}

pub fn Foreign.has(self, character: Char) -> Bool { @characters.has(character) }

pub fn Foreign.is_plain(self, character: Char) -> Bool { @plain.has(character) }

pub fn Foreign.can_copy(self, character: Char) -> Bool { @has(character) or @is_plain(character) }

// A stored text may have these characters, though no replacement does.
pub fn Foreign.is_foreign_or_bracket(self, character: Char) -> Bool {
  character == @opening or character == @closing or @has(character)
}

// Fails unless the brackets and the separator can be told from everything else in a stored text.
pub fn Foreign.check(self, book: Codebook, separator: Char?) fails Conflict {
  @check_bracket(@opening, book, separator)
  @check_bracket(@closing, book, separator)
  if separator is some(character) and @has(character) {
    fail Conflict { character, reason: :separator_is_foreign }
  }
}

fn Foreign.check_bracket(self, character: Char, book: Codebook, separator: Char?) fails Conflict {
  if separator == character { fail Conflict { character, reason: :bracket_is_separator } }
  if @has(character) { fail Conflict { character, reason: :bracket_is_foreign } }
  if book.has_character(character) { fail Conflict { character, reason: :bracket_in_replacement } }
}
