import /src/alphabet { Alphabet }
import /src/codebook { Codebook }
import /src/matcher { Matcher }
import ./samples { Code, replacements_of, rows_of, texts_of }

test "a matcher gives the book's matches in order, both before and after it sorts" (code: Code) {
  replacements = Set.of(replacements_of(code)).keys()
  book = Codebook.of(Alphabet(rows_of("12345", replacements), "", :as_listed))
  var matcher = Matcher(book)

  // There are 121 texts, so the third round comes after the sorting.
  for text in texts_of("abc", 4).repeat(3) {
    expected = List
      .filled_by(replacements.size, at => at)
      .filter(at => replacements[at].starts_with(text) or text.starts_with(replacements[at]))
    expect matcher.find_matches(text.char_list()) == expected
  }
}
