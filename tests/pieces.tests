import /src/alphabet { Alphabet }
import ./samples { Code, replacements_of, rows_of, texts_of }

test "the pieces that match a text are those that trying them all finds" (code: Code) {
  alphabet = Alphabet(rows_of("xyz12", replacements_of(code)), "", :with_all_caps)
  pieces = alphabet.pieces()
  expect pieces.all.size == alphabet.spellings.size + alphabet.all_caps.size

  for text in texts_of("abAB", 4) {
    expected = pieces.all.filter(piece => {
      spelling = Text.from_chars(piece.spelling)
      spelling.starts_with(text) or text.starts_with(spelling)
    })

    found = pieces.matching(text.char_list())
    expect found.size == expected.size and Set.of(found) == Set.of(expected)
  }
}
