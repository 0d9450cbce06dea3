// The ways in which a table or a text can be refused.

part definitions/problems

// The table gives this letter two different replacements.
pub data RepeatedLetter { letter: Char }

pub RepeatedLetter is Shown {
  fn text(self) -> Text {
    "the table has two different replacements for {describe(@letter)}"
  }
}

// Two different sources that both convert to `output`.
pub data Ambiguity { first: Text, second: Text, output: Text }

pub Ambiguity is Shown {
  fn text(self) -> Text { "\"{@first}\" and \"{@second}\" both give \"{@output}\"" }
}

// The separator is part of this replacement, so it can't mark where one ends.
pub data SeparatorInUse { separator: Char, replacement: Text }

pub SeparatorInUse is Shown {
  fn text(self) -> Text {
    "the separator {describe(@separator)} is part of the replacement \"{@replacement}\""
  }
}

// This character can't be a bracket, or can't be the separator beside these foreign characters.
pub data Conflict { character: Char, reason: ConflictReason }

pub type ConflictReason =
  | bracket_is_separator
  | bracket_is_foreign
  | bracket_in_replacement
  | separator_is_foreign

pub Conflict is Shown {
  fn text(self) -> Text {
    character = describe(@character)
    match @reason {
      :bracket_is_separator => "the bracket {character} is the separator"
      :bracket_is_foreign => "the bracket {character} is a foreign character"
      :bracket_in_replacement => "the bracket {character} is part of a replacement"
      :separator_is_foreign => "the separator {character} is a foreign character"
    }
  }
}

// A position counts characters, and not bytes, from 0.
pub data MissingCharacter {
  character: Char,
  position: Size,
  // It has a row, but it's a small sign among capitals, and would come back as a capital.
  is_small_sign: Bool = false,
}

fn MissingCharacter.place(self) -> Text { "{describe(@character)} at {@position}" }

// Every character of a text that the table doesn't have, or can't take where it stands, in order.
pub data Missing { characters: List<MissingCharacter> }

pub Missing is Shown {
  fn text(self) -> Text {
    // Most reports have no small signs, and needn't be copied into the two lists below.
    if not @characters.any(missing => missing.is_small_sign) { return list_as_missing(@characters) }

    signs = @characters.filter(missing => missing.is_small_sign)
    others = @characters.filter(missing => not missing.is_small_sign)
    var reasons = signs.map(sign => "{sign.place()} is a small sign among capitals")
    if not others.is_empty() { reasons.push(list_as_missing(others)) }
    reasons.join("; ")
  }
}

fn list_as_missing(characters: [MissingCharacter]) -> Text {
  "missing from the table: {characters.map(missing => missing.place()).join(", ")}"
}

// The table has all of the text's characters, but no source gives them in this order. No reading
// gets past `position`.
pub data Unreadable {
  position: Size,
  // A passage opens there, and it's unclosed or holds a character that it can't.
  is_passage: Bool = false,
}

pub Unreadable is Shown {
  fn text(self) -> Text {
    if @is_passage {
      "the passage at {@position} is unclosed, or holds a character that it can't"
    } else {
      "no replacement in the table matches the text at {@position}"
    }
  }
}

// Lists every character that isn't known, wherever it stands.
pub fn find_unknown(text: [Char], is_known: pure fn(Char) -> Bool) -> Missing {
  claim result.characters.is_empty() == every character in text { is_known(character) }
  claim result.is_exact(text, (_, character) => is_known(character))
  claim every found in result.characters { not found.is_small_sign }

  var characters = List<MissingCharacter>()
  for position, character in text {
    if not is_known(character) { characters.push(MissingCharacter { character, position }) }
  }

  Missing { characters }
}

pub fn check_known(text: [Char], is_known: pure fn(Char) -> Bool) fails Missing {
  claim succeeds == every character in text { is_known(character) }
  claim if fails missing {
    missing.is_exact(text, (_, character) => is_known(character))
  }

  claim if fails missing {
    every found in missing.characters { not found.is_small_sign }
  }

  missing = find_unknown(text, is_known)
  if not missing.characters.is_empty() { fail missing }
}

// Adds another report on the same text, keeping the characters in order.
pub fn merge(edit missing: Missing, other: Missing) {
  proved require is_by_position(missing)
  claim is_permutation(missing.characters, old missing.characters + other.characters)
    and is_by_position(missing)

  // Usually there is nothing to add, and so no need to sort.
  if other.characters.is_empty() { return }
  missing.characters.extend(other.characters)
  missing.characters.sort_by(found => found.position)
}

// Includes the code point, since letters of different alphabets often look the same.
fn describe(character: Char) -> Text {
  code_point = "U+{Int(character).hex(4).upper_ascii()}"
  if character.is_unsafe_to_print() { code_point } else { "\"{character}\" ({code_point})" }
}
