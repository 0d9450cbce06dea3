// Compares tables that mix cases, or keep capitals, with a slow model of the rules in NOTES.md. The
// model only knows ASCII, and shares no code with the package.

import translit { Ambiguity, Table }
import ./samples { Mixed, MixedWord, rows_of, separate_slowly, text_of, texts_of }

type Kept = List<Mixed> where it.size <= 2

// A replacement for each letter that has a row, and the characters to keep.
data Draft {
  x: MixedWord,
  y: MixedWord?,
  big_x: MixedWord?,
  big_z: MixedWord?,
  digit: MixedWord?,
  keep: Kept,
}

data Model { rows: Map<Char, Text>, keep: Text, all_caps: Bool, derive_capitals: Bool = true }

// Each test tries the draft with and without all caps, and with no derived capitals.
fn Draft.each_model(self) -> Model {
  (all_caps, derive_capitals) = each((true, true), (false, true), (true, false))
  var rows = Map<Char, Text>()
  if @big_x is some(word) { rows['X'] = text_of(word) }
  rows['x'] = text_of(@x)
  if @y is some(word) { rows['y'] = text_of(word) }
  if @big_z is some(word) { rows['Z'] = text_of(word) }
  if @digit is some(word) { rows['1'] = text_of(word) }
  Model { rows, keep: text_of(@keep), all_caps, derive_capitals }
}

fn Model.table(self) -> Table {
  Table(rows_of(Text.from_chars(@rows.keys()), @rows.values()), @keep, @all_caps, @derive_capitals)
}

// What the row of this capital's small letter would give it.
fn Model.inherited(self, letter: Char) -> Text? {
  if not @derive_capitals or letter is not 'A'..='Z' { return none }
  small = try @rows.get(letter.lower_ascii())
  at = try small.bytes.find_where(c => c.is_letter())
  if small[at] is 'A'..='Z' { return none }
  small[..at + 1].upper_ascii() + small[at + 1..]
}

fn Model.usual(self, letter: Char) -> Text? {
  if @keep.char_list().has(letter) { return "{letter}" }
  if @rows.get(letter) is some(replacement) { replacement } else { @inherited(letter) }
}

fn Model.shouted(self, letter: Char) -> Text? {
  usual = try @usual(letter)
  if @all_caps and @inherited(letter) == usual { usual.upper_ascii() } else { usual }
}

fn Model.letters(self) -> List<Char> {
  "xyzXYZ1abAB'".char_list().filter(letter => @usual(letter) is not none)
}

fn Model.convert(self, source: Str, has_all_caps: Bool) -> Text {
  @pieces(source, has_all_caps).join("")
}

fn is_shouted(before: Char, after: Char) -> Bool {
  after is 'A'..='Z' or (before is 'A'..='Z' and after is not 'a'..='z')
}

// What each letter of the source is replaced with.
fn Model.pieces(self, source: Str, has_all_caps: Bool) -> List<Text> {
  var pieces = List<Text>()
  for at, letter in source.char_list() {
    before = source[..at].replace("'", "").char_list().last() else ' '
    after = source[at + 1..].replace("'", "").char_list().first() else ' '
    replacement = if has_all_caps and is_shouted(before, after) {
      @shouted(letter)
    } else {
      @usual(letter)
    }

    pieces.push(replacement else panic("the source is covered"))
  }

  pieces
}

data Spelled { source: Text, output: Text }

// Each letter, with each way that it may be spelled.
fn Model.spelled_letters(self) -> List<Spelled> {
  @letters().flat_map(letter => {
    outputs = Set.of([@usual(letter), @shouted(letter)].filter_map(output => output)).keys()
    outputs.map(output => Spelled { source: "{letter}", output })
  })
}

// The Sardinas-Patterson test as a textbook gives it, with sets.
fn is_code(words: [Text]) -> Bool {
  if Set.of(words).size < words.size { return false }
  var dangling = Set.of(leftovers(words, words).filter(rest => not rest.is_empty()))
  loop {
    known = dangling.keys()
    dangling.extend(leftovers(words, known) + leftovers(known, words))
    if dangling.size == known.size { return not dangling.has("") }
  }
}

fn leftovers(texts: [Text], prefixes: [Text]) -> List<Text> {
  texts.flat_map(text => prefixes.filter_map(prefix => text.strip_prefix(prefix).map(s => "{s}")))
}

// A source that's being written. `before` is the kind of its last letter, as 'A' or ' ', and
// `after` is a guess at the kind of its next, which may also be 'a'. Neither counts an apostrophe.
data Writer { before: Char, after: Char, unmatched: Text }

fn kind_of(letter: Char) -> Char {
  if letter is 'A'..='Z' { 'A' } else if letter is 'a'..='z' { 'a' } else { ' ' }
}

// The writer after one more letter, for each guess at what follows that.
fn Model.write(self, writer: Writer, letter: Char) -> List<Writer> {
  if letter == '\'' { return [Writer { ..writer, unmatched: "'" }] }
  if kind_of(letter) != writer.after { return [] }
  "Aa ".char_list().map(after => {
    output = if is_shouted(writer.before, after) { @shouted(letter) } else { @usual(letter) }
    before = if letter is 'A'..='Z' { 'A' } else { ' ' }
    Writer { before, after, unmatched: output else panic("the letter is covered") }
  })
}

data Race { first: Writer, second: Writer, sources_differ: Bool }

// Adds each pair of writers that agree so far, less the output that they share.
fn add_races(edit races: Set<Race>, firsts: [Writer], seconds: [Writer], sources_differ: Bool) {
  for first in firsts {
    for second in seconds {
      shared = min(first.unmatched.size, second.unmatched.size)
      if first.unmatched[..shared] != second.unmatched[..shared] { continue }
      races.add(Race {
        first: Writer { ..first, unmatched: first.unmatched[shared..] },
        second: Writer { ..second, unmatched: second.unmatched[shared..] },
        sources_differ,
      })
    }
  }
}

// Whether two sources of any length are written alike with all caps.
fn Model.has_collision(self) -> Bool {
  letters = @letters()
  starts = "Aa ".char_list().map(after => Writer { before: ' ', after, unmatched: "" })
  var races = Set<Race>(), done = 0
  add_races(edit races, starts, starts, false)
  while done < races.size {
    known = races.keys()
    for Race { first, second, sources_differ } in known[done..] {
      is_level = first.unmatched == second.unmatched
      if is_level and sources_differ and first.after == ' ' and second.after == ' ' { return true }
      for letter in letters {
        if not sources_differ {
          for other in letters {
            add_races(edit races, @write(first, letter), @write(second, other), letter != other)
          }
        } else if first.unmatched.is_empty() {
          add_races(edit races, @write(first, letter), [second], true)
        } else {
          add_races(edit races, [first], @write(second, letter), true)
        }
      }
    }

    done = known.size
  }

  false
}

fn Model.has_all_caps(self) -> Bool { is_code(@words(true)) or @has_collision() }

test "a table keeps all caps unless all its clashes are false" (draft: Draft) {
  model = draft.each_model()
  table = model.table()
  has_all_caps = model.has_all_caps()
  for source in texts_of(Text.from_chars(model.letters()), 3) {
    expect table.convert_one_way(source) == model.convert(source, has_all_caps)
  }
}

test "a table that mixes cases covers just the letters that the model does" (draft: Draft) {
  model = draft.each_model()
  table = model.table()
  for letter in "xyzXYZ1abAB'".chars {
    output: Text? = table.convert_one_way("{letter}") catch _ { none }
    expect output == model.usual(letter)
  }
}

// All that a letter may be replaced with.
fn Model.words(self, has_all_caps: Bool) -> List<Text> {
  if has_all_caps { return @spelled_letters().map(letter => letter.output) }
  @letters().filter_map(letter => @usual(letter))
}

test "a table that mixes cases is ambiguous just when the textbook test says so" (draft: Draft) {
  model = draft.each_model()
  table = model.table()
  expect (table.ambiguity() is none) == is_code(model.words(model.has_all_caps()))
}

test "a table that mixes cases gets separators just where some reading runs across" (draft: Draft) {
  model = draft.each_model()
  table = model.table()
  has_all_caps = model.has_all_caps()
  words = model.words(has_all_caps)
  converter = table.reversible(separator: '-') catch Ambiguity(_) {
    expect Set.of(words).size < words.size
    return
  }

  for source in texts_of(Text.from_chars(model.letters()), 3) {
    expect converter.convert(source) == separate_slowly(words, model.pieces(source, has_all_caps))
  }
}

table Chunk | text: Str {
  small     | "ab"
  title     | "Ab"
  caps      | "AB"
  b         | "b"
  big_b     | "B"
  tick      | "'"
  dash      | "_"
}

type Chunks = List<Chunk> where 1 <= it.size <= 5

// Few drafts have a false clash. Here one row is made of the others' spellings, so most tables do.
test "a row that's made of other replacements costs all caps just if it's never written" (
  chunks: Chunks,
) {
  made = chunks.map(chunk => chunk.text).join("")
  rows: Map<Char, Text> =
    Map.of_pairs([('x', "ab"), ('y', "b"), ('1', "_"), (each('z', 'Z'), made)])
  model = Model { rows, keep: each("'", "'A"), all_caps: true }
  table = model.table()
  has_all_caps = model.has_all_caps()
  expect table.convert_one_way("XX") == model.convert("XX", has_all_caps)
  expect (table.ambiguity() is none) == is_code(model.words(has_all_caps))
  if table.ambiguity() is some(found) {
    expect found.first != found.second
    expect model.convert(found.first, has_all_caps) == found.output
    expect model.convert(found.second, has_all_caps) == found.output
  }
}
