// What the public calls' claims say of a table and a converter. Each definition covers a converter
// with foreign passages and one without.

part of translit

import ./bracket_meaning { bracketed, stored_from, texts_at }
import ./meaning { is_readable, reads_as, reads_up_to, source_of, stretch_of, stripped }
import ./rules { characters_of }
import ./sign_rules { is_among_capitals, is_misplaced, lowered }

// Some capital is spelled differently in a word of capitals, as "ZH" in place of "Zh".
internal spec fn Table.has_all_caps(self) -> Bool { not @alphabet.all_caps.is_empty() }

// The character is listed, and the table doesn't cover it.
spec fn Reversible.is_foreign_in(self, listed: Str, character: Char) -> Bool {
  characters_of(listed).has(character) and not @alphabet.covers(character)
}

spec fn Reversible.can_be_bracket(self, listed: Str, character: Char) -> Bool {
  @separator != character
    and not @is_foreign_in(listed, character)
    and not @alphabet.has_character(character)
}

// The table covers the letter, or it's foreign.
internal spec fn Reversible.accepts(self, letter: Char) -> Bool {
  @alphabet.covers(letter) or (@foreign is some(foreign) and foreign.has(letter))
}

// The letter is accepted, and if it's a sign or a sign's capital, its case is right for its place.
internal spec fn Reversible.accepts_at(self, letters: [Char], at: Int) -> Bool {
  0 <= at < letters.size and @accepts(letters[at]) and not is_misplaced(@signs, letters, at)
}

internal spec fn Reversible.accepts_all(self, letters: [Char]) -> Bool {
  claim if @signs.is_empty() {
    result == every letter in letters { @accepts(letter) }
  }

  every at in 0..letters.size { @accepts_at(letters, at) }
}

// The report has each character of the source that isn't accepted, with a reason that's true of it.
spec fn Reversible.is_true_report(self, missing: Missing, letters: [Char]) -> Bool {
  missing.is_exact(letters, (at, _) => @accepts_at(letters, at))
    and @gives_true_reasons(missing, letters)
}

// What's called a small sign is one, among capitals. Any other character is neither covered nor
// foreign, or else it's a sign's capital, which the table itself doesn't cover.
spec fn Reversible.gives_true_reasons(self, missing: Missing, letters: [Char]) -> Bool {
  every found in missing.characters {
    if found.is_small_sign {
      @signs.small_letters.has(found.character)
        and is_among_capitals(@signs, letters, found.position)
    } else {
      not @accepts(found.character) or @signs.capital_letters.has(found.character)
    }
  }
}

// What's stored for a source that's accepted.
spec fn Reversible.stored(self, letters: [Char]) -> [Char] {
  foreign = @foreign else return stretch_of(@book, @alphabet.written_each(letters), @separator)
  stored_from(@alphabet, @book, @separator, foreign, letters, passages.find(foreign, letters), 0)
}

// The text's brackets hold exactly the source's passages. If the converter has no brackets, the
// text is read letter for letter, and is what `convert_one_way` writes apart from its separators.
spec fn Reversible.is_faithful(self, text: [Char], letters: [Char]) -> Bool {
  if @foreign is some(foreign) {
    return bracketed(foreign, text) == texts_at(letters, passages.find(foreign, letters))
  }

  unseparated = if @separator is some(separator) { stripped(text, separator) } else { text }
  reads_as(@book, text, lowered(@signs, letters)) and unseparated == @alphabet.written(letters)
}

// The character is the separator, part of some letter's replacement, a bracket or foreign.
spec fn Reversible.knows(self, character: Char) -> Bool {
  @separator == character
    or @alphabet.has_character(character)
    or (@foreign is some(foreign)
      and (character == foreign.opening or character == foreign.closing or foreign.has(character)))
}

spec fn Reversible.is_restorable(self, text: [Char]) -> Bool {
  foreign = @foreign else return is_readable(@book, text)
  bracket_meaning.is_restorable(@book, foreign, text)
}

// What a restorable text is read as, before its signs are given their cases.
spec fn Reversible.original_of(self, text: [Char]) -> [Char] {
  foreign = @foreign else return source_of(@book, text)
  bracket_meaning.original_of(@book, foreign, text)
}

spec fn Reversible.restores_as(self, text: [Char], letters: [Char]) -> Bool {
  @is_restorable(text) and recased(@signs, @original_of(text)) == letters
}

// The position is the furthest that any reading gets, and a passage is blamed just if it opens
// there.
spec fn Reversible.stops_at(self, text: [Char], unreadable: Unreadable) -> Bool {
  Unreadable { position, is_passage } = unreadable
  foreign = @foreign else return reads_up_to(@book, text, position) and not is_passage
  bracket_meaning.restores_up_to(@book, foreign, text, position)
    and is_passage == (text.get(position) == foreign.opening)
}
