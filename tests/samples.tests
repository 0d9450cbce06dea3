// Tables and models that several tests use.

import translit { Reversible, Table }

// Russian, much as English newspapers write it, but with a different replacement for each letter.
pub const russian: List<(Char, Str)> = [
  ('а', "a"),
  ('б', "b"),
  ('в', "v"),
  ('г', "g"),
  ('д', "d"),
  ('е', "e"),
  ('ё', "yo"),
  ('ж', "zh"),
  ('з', "z"),
  ('и', "i"),
  ('й', "j"),
  ('к', "k"),
  ('л', "l"),
  ('м', "m"),
  ('н', "n"),
  ('о', "o"),
  ('п', "p"),
  ('р', "r"),
  ('с', "s"),
  ('т', "t"),
  ('у', "u"),
  ('ф', "f"),
  ('х', "h"),
  ('ц', "ts"),
  ('ч', "ch"),
  ('ш', "sh"),
  ('щ', "shch"),
  ('ъ', "`"),
  ('ы', "y"),
  ('ь', "'"),
  ('э', "è"),
  ('ю', "yu"),
  ('я', "ya"),
]

// Part of a Russian table, for titles that have Latin passages in them.
pub const catalog_rows: List<(Char, Str)> = [
  ('а', "a"),
  ('в', "v"),
  ('д', "d"),
  ('е', "e"),
  ('ё', "ë"),
  ('и', "i"),
  ('й', "j"),
  ('к', "k"),
  ('л', "l"),
  ('м', "m"),
  ('н', "n"),
  ('о', "o"),
  ('п', "p"),
  ('р', "r"),
  ('с', "s"),
  ('т', "t"),
  ('х', "h"),
  ('ш', "sh"),
  ('я', "ya"),
  ('№', "#"),
]

pub const latin = "ABCDEFGHIJKLMNOPQRSTUVWXYZabcdefghijklmnopqrstuvwxyz"

pub fn catalog_table() -> Table { Table(catalog_rows, keep: "0123456789 ,-='\u{301}") }

pub fn catalog(opening: Char = '{', closing: Char = '}') -> Reversible {
  catalog_table().reversible(separator: '·').with_foreign(latin, opening, closing)
}

// Returns rows that give the first replacement to the first letter, the second to the second, and
// so on. Any other letters get no row.
pub fn rows_of(letters: Str, replacements: [Text]) -> List<(Char, Str)> {
  characters = letters.char_list()
  List.filled_by(replacements.size, i => (characters[i], replacements[i][..]))
}

// The letters of `numbered` tables. They have no capitals.
pub const digits = "0123456789"

pub fn numbered(replacements: [Text]) -> Table { Table(rows_of(digits, replacements)) }

// A generated table has short replacements made of few characters, so that they often overlap.
pub type Small = a | b | c
pub type SmallWord = List<Small> where 1 <= it.size <= 3
pub type Code = List<SmallWord> where it.size <= 5

pub fn replacements_of(code: Code) -> List<Text> {
  code.map(word => word.map(letter => letter.name).join(""))
}

// The characters of generated replacements that mix cases.
pub table Mixed | character: Char {
  a             | 'a'
  b             | 'b'
  big_a         | 'A'
  big_b         | 'B'
  tick          | '\''
}

pub type MixedWord = List<Mixed> where 1 <= it.size <= 3
pub type MixedLetter = Mixed where it is not :tick

pub fn text_of(word: [Mixed]) -> Text { Text.from_chars(word.map(mixed => mixed.character)) }

// Returns every text of up to `max_size` of these letters, shortest first.
pub fn texts_of(letters: Str, max_size: Int) -> List<Text> {
  var texts: List<Text> = [""], longest: List<Text> = [""]
  for _ in 0..max_size {
    longest = longest.flat_map(text => letters.char_list().map(letter => "{text}{letter}"))
    texts.extend(longest)
  }

  texts
}

// Returns every way to cut `text[from..]` into replacements, each as the positions where one
// starts.
fn all_cuts(replacements: [Text], text: Str, from: Int) -> List<List<Int>> {
  if from == text.size { return [[]] }
  var cuts = List<List<Int>>()
  for replacement in replacements {
    if not text[from..].starts_with(replacement) { continue }
    for rest in all_cuts(replacements, text, from + replacement.size) { cuts.push([from] + rest) }
  }

  cuts
}

// A boundary is separated unless every reading of the text agrees that it's there.
pub fn separate_slowly(replacements: [Text], pieces: [Text]) -> Text {
  cuts = all_cuts(replacements, pieces.join(""), 0)
  var output = "", at = 0
  for piece in pieces {
    if not cuts.all(cut => cut.has(at)) { output.add("-") }
    output.add(piece)
    at += piece.size
  }

  output
}
