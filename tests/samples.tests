// Tables and models that several tests use.

import translit { Reversible, Table }

// Russian, much as English newspapers write it, but with a different replacement for each letter.
pub const russian: List<(Char, Str)> = [
  ('а', "a"),
  ('б', "b"),
  ('в', "v"),
  ('г', "g"),
  ('д', "d"),
  ('е', "e"),
  ('ё', "yo"),
  ('ж', "zh"),
  ('з', "z"),
  ('и', "i"),
  ('й', "j"),
  ('к', "k"),
  ('л', "l"),
  ('м', "m"),
  ('н', "n"),
  ('о', "o"),
  ('п', "p"),
  ('р', "r"),
  ('с', "s"),
  ('т', "t"),
  ('у', "u"),
  ('ф', "f"),
  ('х', "h"),
  ('ц', "ts"),
  ('ч', "ch"),
  ('ш', "sh"),
  ('щ', "shch"),
  ('ъ', "`"),
  ('ы', "y"),
  ('ь', "'"),
  ('э', "è"),
  ('ю', "yu"),
  ('я', "ya"),
]

// Part of a Russian table, for titles that have Latin passages in them.
pub const catalog_rows: List<(Char, Str)> = [
  ('а', "a"),
  ('в', "v"),
  ('д', "d"),
  ('е', "e"),
  ('ё', "ë"),
  ('и', "i"),
  ('й', "j"),
  ('к', "k"),
  ('л', "l"),
  ('м', "m"),
  ('н', "n"),
  ('о', "o"),
  ('п', "p"),
  ('р', "r"),
  ('с', "s"),
  ('т', "t"),
  ('х', "h"),
  ('ш', "sh"),
  ('я', "ya"),
  ('№', "#"),
]

pub const latin = "ABCDEFGHIJKLMNOPQRSTUVWXYZabcdefghijklmnopqrstuvwxyz"

pub fn catalog_table() -> Table { Table(catalog_rows, keep: "0123456789 ,-='\u{301}") }

pub fn catalog(opening: Char = '{', closing: Char = '}') -> Reversible {
  catalog_table().reversible(separator: '·').with_foreign(latin, opening, closing)
}

// The letters of `numbered` tables. They have no capitals.
pub const digits = "0123456789"

// Returns a table that replaces 0 with the first text, 1 with the second, and so on.
pub fn numbered(replacements: [Str]) -> Table {
  Table(List.filled_by(replacements.size, i => (Char(digits[i]), replacements[i])))
}

// A generated table has short replacements made of few characters, so that they often overlap.
pub type Mark = a | b | c
pub type Marks = List<Mark> where 1 <= it.size <= 3
pub type Code = List<Marks> where it.size <= 5

pub fn replacements_of(code: Code) -> List<Text> {
  code.map(marks => marks.map(mark => mark.name).join(""))
}

// Returns every text of up to `max_size` of these letters, shortest first.
pub fn texts_of(letters: Str, max_size: Int) -> List<Text> {
  var texts: List<Text> = [""], longest: List<Text> = [""]
  for _ in 0..max_size {
    longest = longest.flat_map(text => letters.char_list().map(letter => "{text}{letter}"))
    texts.extend(longest)
  }

  texts
}

// Returns every way to cut `text[from..]` into replacements, each as the positions where one
// starts.
fn all_cuts(replacements: [Text], text: Str, from: Int) -> List<List<Int>> {
  if from == text.size { return [[]] }
  var cuts = List<List<Int>>()
  for replacement in replacements {
    if not text[from..].starts_with(replacement) { continue }
    for rest in all_cuts(replacements, text, from + replacement.size) { cuts.push([from] + rest) }
  }

  cuts
}

// A boundary is separated unless every reading of the text agrees that it's there.
pub fn separate_slowly(replacements: [Text], pieces: [Text]) -> Text {
  cuts = all_cuts(replacements, pieces.join(""), 0)
  var output = "", at = 0
  for piece in pieces {
    if not cuts.all(cut => cut.has(at)) { output.add("-") }
    output.add(piece)
    at += piece.size
  }

  output
}
