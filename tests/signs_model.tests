// Compares signs' capitals with a slow model, which is written from the rules in NOTES.md.

import translit { MissingCharacter, Reversible, Table }
import ./helpers { is_in }
import ./samples { separate_slowly, texts_of }

const rows: List<(Char, Str)> = [('ш', "sh"), ('ь', "'"), ('ъ', "''"), ('’', "`")]
const kept = " \u{301}"
const replacements: List<Text> = ["sh", "Sh", "SH", "'", "''", "`", " ", "\u{301}"]
const source_letters = "шШьЬъЪ’ \u{301}"

fn unasked() -> Reversible { Table(rows, keep: kept).reversible(separator: '-') }

fn is_among_capitals(source: [Char], at: Int) -> Bool {
  before = source[..at].last_where(c => not is_in("ьЬъЪ’\u{301}", c))
  after = source[at + 1..].first_where(c => not is_in("ьЬъЪ’\u{301}", c))
  is_in("ШQ", before) and not is_in("шq", after)
}

fn missing_positions(source: [Char]) -> List<Int> {
  List
    .filled_by(source.size, at => at)
    .filter(at => is_in(if is_among_capitals(source, at) { "ьъ" } else { "ЬЪ" }, source[at]))
}

fn convert_slowly(source: [Char]) -> Text {
  pieces = List.filled_by(source.size, at => {
    before = source[..at].last_where(c => not is_in("’\u{301}", c))
    after = source[at + 1..].first_where(c => not is_in("’\u{301}", c))
    is_all_caps = is_in("ШЬЪ", after) or (is_in("ШЬЪ", before) and not is_in("шьъ", after))
    match source[at] {
      'ш' => "sh"
      'Ш' => if is_all_caps { "SH" } else { "Sh" }
      'ь' | 'Ь' => "'"
      'ъ' | 'Ъ' => "''"
      '’' => "`"
      else => "{source[at]}"
    }
  })

  separate_slowly(replacements, pieces)
}

// Returns what's stored, or none if the source is rightly refused.
fn checked_output(converter: Reversible, source: Str) -> Text? {
  positions = missing_positions(source.char_list())
  output = converter.convert(source) catch missing {
    expect missing.characters.map(found => Int(found.position)) == positions
    expect converter.passages(source) fails same and same == missing
    return none
  }

  expect positions.is_empty()
  expect converter.restore(output) == source
  output
}

fn expect_as_modeled(converter: Reversible, source: Str) {
  output = checked_output(converter, source) else return
  expect output == convert_slowly(source.char_list())
}

test "every short source with signs is stored or refused as the model says" {
  converter = unasked().with_sign_capitals()
  for source in texts_of(source_letters, 4) { expect_as_modeled(converter, source) }
}

type Choice = Int where 0 <= it < 9
type Choices = List<Choice> where it.size <= 10

test "a longer source with signs is stored or refused as the model says" (choices: Choices) {
  source = Text.from_chars(choices.map(choice => source_letters.char_list()[choice]))
  expect_as_modeled(unasked().with_sign_capitals(), source)
}

test "passages are as they'd be if the capital had a row, whichever is asked for first" {
  converter = each(
    unasked().with_sign_capitals().with_foreign("QqЬ", '<', '>'),
    unasked().with_foreign("QqЬ", '<', '>').with_sign_capitals(),
  )

  with_row = Table([('ш', "sh"), ('ь', "'"), ('Ь', "#")], keep: kept)
    .reversible()
    .with_foreign("Qq", '<', '>')
  for source in texts_of("шШьЬ \u{301}Qq", 4) {
    output = checked_output(converter, source) else continue
    expect output.replace("-", "") == with_row.convert(source).replace("#", "'")
    expect converter.passages(source) == with_row.passages(source)
  }
}

fn place_of(found: MissingCharacter) -> Text {
  "\"{found.character}\" (U+{Int(found.character).hex(4).upper_ascii()}) at {found.position}"
}

test "a message calls a character missing from the table just if it has no row" {
  converter = each(unasked(), unasked().with_foreign("QЬ", '<', '>')).with_sign_capitals()
  for source in texts_of("шШьЬъ ’Q#", 4) {
    _ = converter.convert(source) catch missing {
      letters = source.char_list()
      with_row = missing.characters.filter(found => rows.any(row => row.0 == found.character))
      without = missing.characters.filter(found => not with_row.has(found))
      for found in with_row {
        expect is_in("ьъ", found.character) and is_among_capitals(letters, found.position)
      }

      var reasons = with_row.map(found => "{place_of(found)} is a small sign among capitals")
      if not without.is_empty() {
        reasons.push("missing from the table: {without.map(place_of).join(", ")}")
      }

      expect "{missing}" == reasons.join("; ")
      continue
    }
  }
}
