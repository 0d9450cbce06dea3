import /src/alphabet { Alphabet }
import /src/pieces { Pieces }
import ./samples { Code, replacements_of, texts_of }

test "the pieces that match a text are those that trying them all finds" (code: Code) {
  replacements = replacements_of(code)
  alphabet = Alphabet(List.filled_by(code.size, i => (Char("xyz12"[i]), replacements[i][..])), "")
  pieces = Pieces.of(alphabet)
  expect pieces.all.size == alphabet.spellings.size + alphabet.all_caps.size

  for text in texts_of("abAB", 4) {
    expected = pieces.all.filter(piece => {
      spelling = Text.from_chars(piece.spelling)
      spelling.starts_with(text) or text.starts_with(spelling)
    })

    found = pieces.matching(text.char_list())
    expect found.size == expected.size and Set.of(found) == Set.of(expected)
  }
}
