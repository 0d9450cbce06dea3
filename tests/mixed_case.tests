// Compares tables that mix cases, or keep capitals, with a slow model of the rules in NOTES.md. The
// model only knows ASCII, and shares no code with the package.

import translit { Ambiguity, Table }
import ./samples { separate_slowly, texts_of }

type Mark = a | b | big_a | big_b | tick
type Marks = List<Mark> where 1 <= it.size <= 3
type Kept = List<Mark> where it.size <= 2

// A replacement for each letter that has a row, and the characters to keep.
data Draft { x: Marks, y: Marks?, big_x: Marks?, big_z: Marks?, digit: Marks?, keep: Kept }

fn text_of(marks: [Mark]) -> Text { marks.map(mark => "{Char("abAB'"[Int(mark)])}").join("") }

data Model { rows: Map<Char, Text>, keep: Text, all_caps: Bool }

fn Draft.model(self, all_caps: Bool) -> Model {
  var rows = Map<Char, Text>()
  if @big_x is some(marks) { rows['X'] = text_of(marks) }
  rows['x'] = text_of(@x)
  if @y is some(marks) { rows['y'] = text_of(marks) }
  if @big_z is some(marks) { rows['Z'] = text_of(marks) }
  if @digit is some(marks) { rows['1'] = text_of(marks) }
  Model { rows, keep: text_of(@keep), all_caps }
}

fn Model.table(self) -> Table {
  Table(List.filled_by(@rows.size, i => (@rows.key_at(i), @rows.value_at(i)[..])), @keep, @all_caps)
}

// What the row of this capital's small letter would give it.
fn Model.inherited(self, letter: Char) -> Text? {
  if letter is not 'A'..='Z' { return none }
  small = try @rows.get(letter.lower_ascii())
  at = try small.bytes.find_where(c => c.is_letter())
  if small[at] is 'A'..='Z' { return none }
  small[..at + 1].upper_ascii() + small[at + 1..]
}

fn Model.usual(self, letter: Char) -> Text? {
  if @keep.char_list().has(letter) { return "{letter}" }
  if @rows.get(letter) is some(replacement) { replacement } else { @inherited(letter) }
}

fn Model.shouted(self, letter: Char) -> Text? {
  usual = try @usual(letter)
  if @all_caps and @inherited(letter) == usual { usual.upper_ascii() } else { usual }
}

fn Model.letters(self) -> List<Char> {
  "xyzXYZ1abAB'".char_list().filter(letter => @usual(letter) is not none)
}

fn Model.convert(self, source: Str, has_all_caps: Bool) -> Text {
  @pieces(source, has_all_caps).join("")
}

// What each letter of the source is replaced with.
fn Model.pieces(self, source: Str, has_all_caps: Bool) -> List<Text> {
  var pieces = List<Text>()
  for at, letter in source.char_list() {
    before = source[..at].replace("'", "").char_list().last() else ' '
    after = source[at + 1..].replace("'", "").char_list().first() else ' '
    is_shouted = after is 'A'..='Z' or (before is 'A'..='Z' and after is not 'a'..='z')
    replacement = if has_all_caps and is_shouted { @shouted(letter) } else { @usual(letter) }
    pieces.push(replacement else panic("the source is covered"))
  }

  pieces
}

data Spelled { source: Text, output: Text }

// Each letter, with each way that it may be spelled.
fn Model.spelled_letters(self) -> List<Spelled> {
  @letters().flat_map(letter => {
    outputs = Set.of([@usual(letter), @shouted(letter)].filter_map(output => output)).keys()
    outputs.map(output => Spelled { source: "{letter}", output })
  })
}

// The Sardinas-Patterson test as a textbook gives it, with sets.
fn is_code(words: [Text]) -> Bool {
  if Set.of(words).size < words.size { return false }
  var dangling = Set.of(leftovers(words, words).filter(rest => not rest.is_empty()))
  loop {
    known = dangling.keys()
    dangling.extend(leftovers(words, known) + leftovers(known, words))
    if dangling.size == known.size { return not dangling.has("") }
  }
}

fn leftovers(texts: [Text], prefixes: [Text]) -> List<Text> {
  texts.flat_map(text => prefixes.filter_map(prefix => text.strip_prefix(prefix).map(s => "{s}")))
}

// The shortest pairs of sources that could be spelled alike, if any have four letters or fewer.
fn Model.shortest_clashes(self) -> List<(Text, Text)> {
  letters = @spelled_letters()
  var sources = Map<Text, List<Text>>(), clashes = List<(Text, Text)>()
  var longest: List<Spelled> = [Spelled { source: "", output: "" }]
  for _ in 0..3 {
    longest = longest.flat_map(start => {
      letters.map(next => {
        Spelled { source: start.source + next.source, output: start.output + next.output }
      })
    })

    for Spelled { source, output } in longest {
      edit others = sources.get_or_insert(output, [])
      for other in others {
        if other.size + source.size <= 4 { clashes.push((other, source)) }
      }

      others.push(source)
    }
  }

  fewest = clashes.map(((first, second)) => first.size + second.size).min()
  clashes.filter(((first, second)) => fewest == first.size + second.size)
}

// The rules leave this open if only some of the shortest clashes would really be written.
fn Model.has_all_caps(self) -> Bool? {
  if is_code(@spelled_letters().map(letter => letter.output)) { return true }
  are_real = @shortest_clashes()
    .map(((first, second)) => { @convert(first, true) == @convert(second, true) })

  if Set.of(are_real).size == 1 { are_real[0] } else { none }
}

test "a table keeps all caps unless they clash falsely, and is written one way" (draft: Draft) {
  model = draft.model(all_caps: each(true, false))
  table = model.table()
  sources = texts_of(Text.from_chars(model.letters()), 3)
  outputs = sources.map(source => table.convert_one_way(source))
  with_all_caps = sources.map(source => model.convert(source, true))
  without = sources.map(source => model.convert(source, false))
  if with_all_caps == without {
    expect outputs == without
    return
  }

  match model.has_all_caps() {
    some(true) => expect outputs == with_all_caps
    some(false) => expect outputs == without
    none => expect outputs == with_all_caps or outputs == without
  }
}

test "a table that mixes cases covers just the letters that the model does" (draft: Draft) {
  model = draft.model(all_caps: each(true, false))
  table = model.table()
  for letter in "xyzXYZ1abAB'".chars {
    output: Text? = table.convert_one_way("{letter}") catch _ { none }
    expect output == model.usual(letter)
  }
}

fn Model.writes_all_caps(self, table: Table) -> Bool {
  @letters().all(letter => {
    table.convert_one_way("{letter}{letter}") == @convert("{letter}{letter}", true)
  })
}

// All that a letter may be replaced with.
fn Model.words(self, has_all_caps: Bool) -> List<Text> {
  if has_all_caps { return @spelled_letters().map(letter => letter.output) }
  @letters().filter_map(letter => @usual(letter))
}

test "a table that mixes cases is ambiguous just when the textbook test says so" (draft: Draft) {
  model = draft.model(all_caps: each(true, false))
  table = model.table()
  expect (table.ambiguity() is none) == is_code(model.words(model.writes_all_caps(table)))
}

test "a table that mixes cases gets separators just where some reading runs across" (draft: Draft) {
  model = draft.model(all_caps: each(true, false))
  table = model.table()
  has_all_caps = model.writes_all_caps(table)
  words = model.words(has_all_caps)
  converter = table.reversible(separator: '-') catch Ambiguity(_) {
    expect Set.of(words).size < words.size
    return
  }

  for source in texts_of(Text.from_chars(model.letters()), 3) {
    expect converter.convert(source) == separate_slowly(words, model.pieces(source, has_all_caps))
  }
}
