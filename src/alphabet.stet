// How each letter is spelled in the other alphabet.

import unicode
import ./capitals
import ./definitions/rules {
  characters_of, in_all_caps, is_capital_of, is_in_word_of_capitals, is_repeated, listed, lists,
  replaced, replacement_at, replacement_in, small_spelling, usual,
}
import ./pieces { Piece, Pieces }
import ./problems { RepeatedLetter }
import ./proofs/listed_rows

part definitions/alphabet, proofs/alphabet

// The order of the letters decides which clash is found first, and so which pair is shown.
// It mustn't depend on the order of the rows.
pub type Alphabet {
  pub readonly spellings: Map<Char, List<Char>> = Map(),
  // The capitals that are spelled differently in a word of capitals, as "ZH" in place of "Zh".
  pub readonly all_caps: Map<Char, List<Char>> = Map(),
}
  claim every capital, spelling in @all_caps {
    @spellings.get(capital) is some(other) and other != spelling and other.size == spelling.size
  }

// The three kinds of alphabet, by what the row ж → zh gives Ж: nothing, "Zh", or "Zh" and "ZH".
pub type Kind = as_listed | without_all_caps | with_all_caps

pub table kind_for(derive_capitals: Bool, all_caps: Bool) -> Kind {
  false | _     => :as_listed
  true  | false => :without_all_caps
  true  | true  => :with_all_caps
}

pub fn Alphabet.new(rows: [(Char, Str)], keep: Str, kind: Kind) -> Alphabet fails RepeatedLetter {
  claim fails == any letter: Char { is_repeated(rows, keep, letter) }
  claim if fails repeated { is_repeated(rows, keep, repeated.letter) }
  claim if succeeds { result.is_of_kind(rows, keep, kind) }
  claim if succeeds {
    is_in_order(result.spellings) and is_in_order(result.all_caps)
  }

  var alphabet = Alphabet { spellings: listed_spellings(rows, keep) }
  if kind is not :as_listed { alphabet.derive_capitals(rows, keep, kind) }
  Alphabet { spellings: in_order(alphabet.spellings), all_caps: in_order(alphabet.all_caps) }
}

fn Alphabet.derive_capitals(edit self, rows: [(Char, Str)], keep: Str, kind: Kind) {
  proved require kind is not :as_listed and @is_of_kind(rows, keep, :as_listed)
  proved require every letter: Char { not is_repeated(rows, keep, letter) }
  claim @is_of_kind(rows, keep, kind)

  for done, (letter, replacement) in rows {
    invariant every other: Char {
      @spellings.get(other)
        == if has_small_row(rows[..done], other) {
          usual(rows, keep, other)
        } else {
          listed(rows, keep, other)
        }
    }

    invariant if kind is :with_all_caps {
      every other: Char {
        @all_caps.get(other)
          == if has_small_row(rows[..done], other) { in_all_caps(rows, keep, other) } else { none }
      }
    } else {
      @all_caps.is_empty()
    }

    prove replacement_in(rows, letter) == characters_of(replacement)
    prove every other: Char {
      has_small_row(rows[..done + 1], other)
        == (has_small_row(rows[..done], other) or is_capital_of(other, letter))
    }

    prove every other: Char {
      if is_capital_of(other, letter) { small_spelling(rows, other) == characters_of(replacement) }
    }

    @add_capital(Piece { letter, spelling: replacement.char_list() }, kind)
  }

  prove every other: Char {
    has_small_row(rows, other) or small_spelling(rows, other) is none
  }
}

// Adds the capital of a small letter, unless a row of its own spells it some other way.
fn Alphabet.add_capital(edit self, small: Piece, kind: Kind) {
  capital = capitals.capital_of(small.letter) else return
  capitalized = capitals.capitalized(small.spelling) else return
  if @spellings.get_or_insert(capital, capitalized) != capitalized { return }

  if kind is :with_all_caps {
    all_caps = small.spelling.map(unicode.upper_char)
    if all_caps != capitalized { @all_caps[capital] = all_caps }
  }
}

fn in_order(spellings: Map<Char, List<Char>>) -> Map<Char, List<Char>> {
  claim every letter: Char { result.get(letter) == spellings.get(letter) }
  claim is_in_order(result)

  Map.of(spellings.keys().sorted_by(rank), letter => (letter, spellings[letter]))
}

// Small letters come first, so that an ambiguity is shown in those where it can be.
fn rank(letter: Char) -> (Bool, Bool, Char) {
  (unicode.is_upper(letter), not unicode.is_lower(letter), letter)
}

// Returns the spelling of each letter that has a row or is kept.
fn listed_spellings(rows: [(Char, Str)], keep: Str) -> Map<Char, List<Char>> fails RepeatedLetter {
  claim if fails repeated { is_repeated(rows, keep, repeated.letter) }
  claim if succeeds {
    every letter: Char { not is_repeated(rows, keep, letter) }
  }

  claim if succeeds {
    every letter: Char { result.get(letter) == listed(rows, keep, letter) }
  }

  all = listed_pieces(rows, keep)
  var spellings = Map<Char, List<Char>>()
  for done, piece in all {
    invariant every letter, spelling in spellings { lists(rows, keep, letter, spelling) }
    invariant every i in 0..done { spellings.get(all[i].letter) == all[i].spelling }

    if spellings.get_or_insert(piece.letter, piece.spelling) != piece.spelling {
      proof listed_rows.two_spellings_are_repeated(
        rows,
        keep,
        piece.letter,
        spellings[piece.letter],
        piece.spelling,
      )
      fail RepeatedLetter { letter: piece.letter }
    }
  }

  spellings
}

// Returns a piece for each row, and one for each kept character.
fn listed_pieces(rows: [(Char, Str)], keep: Str) -> List<Piece> {
  claim every piece in result { lists(rows, keep, piece.letter, piece.spelling) }
  claim every row in rows {
    any piece in result {
      piece.letter == row.0 and piece.spelling == characters_of(row.1)
    }
  }

  claim every letter in characters_of(keep) {
    any piece in result { piece.letter == letter and piece.spelling == [letter] }
  }

  given = rows.map(((letter, replacement)) => Piece { letter, spelling: replacement.char_list() })
  kept = keep.char_list().map(letter => Piece { letter, spelling: [letter] })
  given + kept
}

// Spells every capital the same way from now on, whatever is beside it.
pub fn Alphabet.drop_all_caps(edit self) { @all_caps.clear() }

// Covers these capitals too, and spells each just as its small letter is spelled.
pub fn Alphabet.spell_as_small(edit self, added: Set<Char>) {
  proved require every capital in added {
    @covers(unicode.lower_char(capital)) and not @covers(capital)
  }

  claim every letter: Char {
    @spellings.get(letter)
      == (old @spellings).get(if added.has(letter) { unicode.lower_char(letter) } else { letter })
  }

  for capital in added {
    invariant every letter: Char {
      is_done = added.has(letter) and not _rest.has(letter)
      @spellings.get(letter)
        == (old @spellings).get(if is_done { unicode.lower_char(letter) } else { letter })
    }

    @spellings[capital] = @spellings[unicode.lower_char(capital)]
  }
}

pub fn Alphabet.covers(self, letter: Char) -> Bool { @spellings.has(letter) }

pub fn Alphabet.covers_all(self, letters: [Char]) -> Bool { letters.all(letter => @covers(letter)) }

pub fn Alphabet.pieces(self) -> Pieces {
  claim @has_pieces(result)

  Pieces(pieces_in(@spellings) + pieces_in(@all_caps))
}

fn pieces_in(spellings: Map<Char, List<Char>>) -> List<Piece> {
  claim every piece: Piece {
    result.has(piece) == (spellings.get(piece.letter) == piece.spelling)
  }

  spellings.map((letter, spelling) => Piece { letter, spelling })
}

pub fn Alphabet.spell_each(self, letters: [Char]) -> List<[Char]> {
  proved require @covers_all(letters)
  claim result == @written_each(letters)
  claim result.size == letters.size
  claim every at in 0..letters.size {
    @spellings.get(letters[at]) == result[at] or @all_caps.get(letters[at]) == result[at]
  }

  List.filled_by(letters.size, at => @spelling_at(letters, at))
}

// Spells part of a text. The characters outside it still count as being beside its capitals.
pub fn Alphabet.spell_part(self, letters: [Char], from: Size, to: Size) -> List<[Char]> {
  proved require from <= to <= letters.size and every at in from..to { @covers(letters[at]) }
  claim result == @written_each(letters)[from..to]
  claim every spelling in result {
    any at in from..to { @spells(letters[at], spelling) }
  }

  List.filled_by(to - from, i => @spelling_at(letters, from + i))
}

pub fn Alphabet.spell(self, letters: [Char]) -> List<Char> {
  proved require @covers_all(letters)
  claim result == @written(letters)

  @spell_each(letters).flat_map(spelling => spelling)
}

// Left as a call, this makes converting measurably slower.
inline fn Alphabet.spelling_at(self, letters: [Char], at: Size) -> [Char] {
  proved require at < letters.size and @covers(letters[at])
  claim result == @written_at(letters, at)

  if @all_caps.get(letters[at]) is some(spelling) and capitals.is_in_word_of_capitals(letters, at) {
    return spelling
  }

  @spellings[letters[at]]
}
