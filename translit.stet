// Converts between alphabets by a table of letters and their replacements.

pub module

// The round trip's proof is about calls that return, so none may panic or run forever.
must not panic
must terminate

import ./src/alphabet { Alphabet, Kind, is_in_order, kind_for }
import ./src/ambiguity
import ./src/codebook { Codebook }
import ./src/definitions/meaning { can_read_back, is_one_to_one, reads_all_lowered }
import ./src/definitions/passage_rules { describe_all }
import ./src/definitions/rules { is_repeated }
import ./src/definitions/sign_rules { are_signs_of, lowered_letter, recased }
import ./src/foreign { Foreign }
import ./src/passages
import ./src/problems
import ./src/proofs/round_trip
import ./src/sardinas_patterson
import ./src/signs { Signs }

part src/converter, src/definitions/converter, src/proofs/converter

pub type RepeatedLetter = problems.RepeatedLetter
pub type Ambiguity = problems.Ambiguity
pub type SeparatorInUse = problems.SeparatorInUse
pub type Conflict = problems.Conflict
pub type ConflictReason = problems.ConflictReason
pub type Missing = problems.Missing
pub type MissingCharacter = problems.MissingCharacter
pub type Unreadable = problems.Unreadable
pub type Passage = passages.Passage

// A table of letters and their replacements, which may or may not be reversible.
pub type Table { internal readonly alphabet: Alphabet }
  claim ambiguity.has_no_false_alarm(@alphabet)

// A table that has been accepted as reversible. Only `Table.reversible` makes one.
pub type Reversible {
  internal readonly alphabet: Alphabet,
  internal readonly book: Codebook,
  separator: Char?,
  internal readonly foreign: Foreign? = none,
  // The alphabet spells these signs' capitals too, and the book reads them as the small signs.
  internal readonly signs: Signs = Signs.empty(),
}
  claim reads_all_lowered(@book, @alphabet, @signs) and @book.reads_only(@alphabet, @separator)
  claim can_read_back(@book, @separator)
  claim every sign: Char {
    if @signs.has(sign) { @alphabet.covers(sign) }
  }
  claim if @foreign is some(foreign) {
    foreign.goes_with(@alphabet) and foreign.has_clear_brackets(@book)
  }

// Each row is a letter and its replacement, and each character of `keep` stands for itself.
// A small letter's row covers its capital too, if its replacement can be capitalized.
// With `all_caps: false`, a capital is "Zh" even in a word of capitals, and "ZH" isn't read as it.
// With `derive_capitals: false`, a row covers only its own letter, and there's no all caps either.
pub fn Table.new(
  rows: [(Char, Str)],
  keep: Str = "",
  all_caps: Bool = true,
  derive_capitals: Bool = true,
) -> Table fails RepeatedLetter {
  claim fails == any letter: Char { is_repeated(rows, keep, letter) }
  claim if fails repeated { is_repeated(rows, keep, repeated.letter) }
  claim if succeeds { is_in_order(result.alphabet.spellings) }

  // With no derived capitals, each letter has just the spelling that's listed for it.
  claim if succeeds and not derive_capitals { result.alphabet.is_of_kind(rows, keep, :as_listed) }

  // With no all caps, the rows give capitals too, and each capital has one spelling.
  claim if succeeds and derive_capitals and not all_caps {
    result.alphabet.is_of_kind(rows, keep, :without_all_caps)
  }

  // Otherwise the table has all of its all-caps spellings, or none if its clashes are all false.
  claim if succeeds and derive_capitals and all_caps {
    kind: Kind = if result.has_all_caps() { :with_all_caps } else { :without_all_caps }
    result.alphabet.is_of_kind(rows, keep, kind)
      and ambiguity.is_settled(result.alphabet, Alphabet(rows, keep, :with_all_caps))
  }

  var alphabet = Alphabet(rows, keep, kind_for(derive_capitals, all_caps))
  ambiguity.rule_out_false_alarm(edit alphabet)
  Table { alphabet }
}

// Replaces each letter, whether or not the result could be read back.
pub fn Table.convert_one_way(self, text: Str) -> Text fails Missing {
  claim succeeds == every letter in text.char_list() { @alphabet.covers(letter) }
  claim if fails missing {
    missing.is_exact(text.char_list(), (_, letter) => @alphabet.covers(letter))
  }

  claim if succeeds { result.char_list() == @alphabet.written(text.char_list()) }

  letters = text.char_list()
  problems.check_known(letters, letter => @alphabet.covers(letter))
  Text.from_chars(@alphabet.spell(letters))
}

// Returns two sources that `convert_one_way` can't tell apart, or none if there are no such two.
pub fn Table.ambiguity(self) -> Ambiguity? {
  claim (result is none) == is_one_to_one(@alphabet)
  claim if result is some(found) {
    found.first != found.second
      and @convert_one_way(found.first) == found.output
      and @convert_one_way(found.second) == found.output
  }

  ambiguity.report(@alphabet, try ambiguity.find_clash(@alphabet))
}

// Accepts the table as reversible, or fails with two sources that it couldn't tell apart. With a
// separator, it's enough that each letter has a replacement of its own, which isn't empty.
pub fn Table.reversible(self, separator: Char? = none) -> Reversible
    fails Ambiguity | SeparatorInUse {
  claim if fails Ambiguity(found) {
    found.first != found.second
      and @convert_one_way(found.first) == found.output
      and @convert_one_way(found.second) == found.output
  }

  claim if separator is none { succeeds == is_one_to_one(@alphabet) }
  claim if separator is some(chosen) {
    (fails Ambiguity) == not @alphabet.has_distinct_spellings()
      and succeeds == (@alphabet.has_distinct_spellings() and not @alphabet.has_character(chosen))
  }

  claim if fails SeparatorInUse(found) {
    separator == found.separator
      and found.replacement.char_list().has(found.separator)
      and any letter: Char { @alphabet.spells(letter, found.replacement.char_list()) }
  }

  claim if succeeds {
    identical(result.alphabet, @alphabet)
      and result.separator == separator
      and result.foreign is none
      and result.signs.is_empty()
  }

  var book = Codebook.of(@alphabet) catch clash { fail ambiguity.report(@alphabet, clash) }
  if separator is some(chosen) {
    book.add_separator(chosen)
  } else if sardinas_patterson.find_clash(book) is some(clash) {
    // These steps shorten the search for the proof, which each program that imports this repeats.
    prove clash.is_possible(@alphabet)
    prove @alphabet.all_caps.is_empty() or not is_one_to_one(@alphabet)
    fail ambiguity.report(@alphabet, clash)
  }

  proof if separator is none { round_trip.unambiguous_is_one_to_one(@alphabet, book) }
  Reversible { alphabet: @alphabet, book, separator }
}

// Returns a converter that also copies passages of these characters, between the two brackets. A
// character that the table covers isn't foreign. This list takes the place of any earlier one.
pub fn Reversible.with_foreign(self, characters: Str, opening: Char, closing: Char) -> Reversible
    fails Conflict {
  claim succeeds
    == (@can_be_bracket(characters, opening)
      and @can_be_bracket(characters, closing)
      and not (@separator is some(separator) and @is_foreign_in(characters, separator)))
  claim if fails conflict {
    character = conflict.character
    is_bracket = character == opening or character == closing
    match conflict.reason {
      :bracket_is_separator => is_bracket and @separator == character
      :bracket_is_foreign => is_bracket and @is_foreign_in(characters, character)
      :bracket_in_replacement => is_bracket and @alphabet.has_character(character)
      :separator_is_foreign => @separator == character and @is_foreign_in(characters, character)
    }
  }

  claim if succeeds {
    identical(result, Reversible { ..self, foreign: result.foreign })
  }

  claim if succeeds {
    result.foreign is some(foreign)
      and foreign.opening == opening
      and foreign.closing == closing
      and every character: Char {
        foreign.has(character) == @is_foreign_in(characters, character)
      }
  }

  prove every character: Char {
    @book.has_character(character)
      == (@separator == character or @alphabet.has_character(character))
  }

  foreign = Foreign(@alphabet, characters.char_list(), opening, closing)
  foreign.check(@book, @separator)
  Reversible { ..self, foreign }
}

// Returns a converter that also stores the capital of a sign, such as Ь, where it's among capitals.
// It's written as the sign is, so a small sign in such a place is missing from then on.
pub fn Reversible.with_sign_capitals(self) -> Reversible {
  claim identical(result.book, @book) and result.separator == @separator
  claim if @signs.is_empty() {
    are_signs_of(result.signs, @alphabet)
      and identical(result.alphabet.all_caps, @alphabet.all_caps)
      and every letter: Char {
        result.alphabet.spellings.get(letter)
          == @alphabet.spellings.get(lowered_letter(result.signs, letter))
      }
  } else {
    identical(result, self)
  }

  claim if @foreign is some(earlier) {
    result.foreign is some(foreign)
      and foreign.opening == earlier.opening
      and foreign.closing == earlier.closing
      and every character: Char {
        foreign.has(character) == (earlier.has(character) and not result.alphabet.covers(character))
      }
  } else {
    result.foreign is none
  }

  if not @signs.is_empty() { return self }

  signs = Signs.of(@alphabet)
  var alphabet = @alphabet
  alphabet.spell_as_small(signs.capital_letters)
  prove reads_all_lowered(@book, alphabet, signs)
  prove @book.reads_only(alphabet, @separator)

  // A plain character is in a replacement, so it still can't be a bracket.
  prove every c: Char {
    if alphabet.spellings.get(c) == [c] { @book.has_character(c) }
  }

  foreign = @foreign.map(earlier => earlier.for_alphabet(alphabet))
  Reversible { ..self, alphabet, foreign, signs }
}

// Converts a text so that `restore` can give it back, with the separator, if there is one, between
// letters that would run together, and each foreign passage between brackets.
pub fn Reversible.convert(self, text: Str) -> Text fails Missing {
  spec source = text.char_list()

  claim succeeds == @accepts_all(source)
  claim if fails missing { @is_true_report(missing, source) }
  claim if succeeds { result.char_list() == @stored(source) }
  claim if succeeds { @is_faithful(result.char_list(), source) }
  claim if succeeds { @restores_as(result.char_list(), source) }

  letters = text.char_list()
  @check_source(letters)
  Text.from_chars(@write(letters))
}

// Lists, in order, the passages that `convert` would put between brackets, or fails as it would.
pub fn Reversible.passages(self, text: Str) -> List<Passage> fails Missing {
  spec source = text.char_list()

  claim succeeds == @accepts_all(source)
  claim if fails missing { @is_true_report(missing, source) }
  claim if succeeds {
    match @foreign {
      some(foreign) => describe_all(result, source, passages.find(foreign, source))
      none => result.is_empty()
    }
  }

  letters = text.char_list()
  @check_source(letters)
  if @foreign is some(foreign) { passages.list(foreign, letters) } else { [] }
}

// Converts a text back to its original. That's only sure for a text that's exactly as `convert`
// wrote it. One that was normalized, joined from pieces or written one way may be misread.
pub fn Reversible.restore(self, text: Str) -> Text fails Missing | Unreadable {
  spec stored = text.char_list()

  claim succeeds == @is_restorable(stored)
  claim if succeeds { result.char_list() == recased(@signs, @original_of(stored)) }
  claim (fails Missing) == any character in stored { not @knows(character) }
  claim if fails Missing(missing) {
    missing.is_exact(stored, (_, character) => @knows(character))
  }

  claim if fails Unreadable(unreadable) { @stops_at(stored, unreadable) }

  characters = text.char_list()
  @check_stored(characters)
  Text.from_chars(@signs.recase(@read_back(characters)))
}
