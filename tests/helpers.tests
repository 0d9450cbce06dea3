// Checks, and small tools, that several tests use.

import translit { Ambiguity, Missing, Reversible, Table }

pub fn expect_stored(converter: Reversible, source: Str, output: Str) {
  expect converter.convert(source) == output
  expect converter.restore(output) == source
}

// The two sources differ, and the table really gives both the output that's shown.
pub fn expect_collision(table: Table, found: Ambiguity) {
  expect found.first != found.second
  expect table.convert_one_way(found.first) == found.output
  expect table.convert_one_way(found.second) == found.output
}

// Lists the missing characters, as in "Ъ at 4, β at 6".
pub fn places(missing: Missing) -> Text {
  missing.characters.map(found => "{found.character} at {found.position}").join(", ")
}

pub fn is_in(characters: Str, c: Char?) -> Bool { characters.char_list().any(other => c == other) }
