# Notes

## Open questions about the spec
- **Should a table be able to insist on all caps?** If its only real collisions needed "Zh" beside
  an apostrophe or a mark in a word of capitals, its clashes are now all false, so it loses the all
  caps that its stored text has. README.md gives a way to read that text.
- **Should a table lose its all caps where that makes it ambiguous?** It does. With а → a, ш → sh and
  § → ShA, every clash is false, so ША is written "ShA", and then collides with §. Keeping all caps
  there would take a reader that looks at the letters around each capital.

## Rules that must always hold
1. If my table was accepted as reversible, converting a text and converting back gives my text, with
   or without all caps.
2. I'm shown an ambiguity just if two different texts really convert alike, and the pair shown does.
3. No character is dropped or passed through silently. I'm told every missing one, and where it is.
4. My capitals stay capitals, and my small letters stay small.
5. A separator goes wherever letters would run together, and nowhere else.
6. The order of my rows, and of the characters that I keep, makes no difference to my table.
7. Unless I ask, a table in which two texts really collide with all caps never loses its all caps.

## Other rules that a user would notice
- A letter of the source is one Unicode character. Only a replacement may be several.
- A capital whose replacement can't show a capital, as with ь → ', is missing until it has a row.
- Spaces, digits and punctuation are missing unless they have a row or are kept.
- Text isn't normalized. A letter followed by a combining accent is two characters, each with a row.
- The separator is one character. It may also be a letter of the source, if it has a row.
- A row may be repeated if it has the same replacement each time.
- A capital is written in all caps if the next character is a capital, or if the previous one is and
  the next isn't a small letter. So an initial is "Yu." even in a line of capitals. Any run of
  apostrophes (U+0027, U+2019 and U+02BC) and combining marks (Mn, Mc and Me) on either side is
  passed over, and nothing else is. That goes by the source's characters, kept or with rows.
- A capital whose own row differs from what its small letter would give is always written as that
  row says.
- A capital goes on its replacement's first letter that has case, so "'e" becomes "'E". It isn't
  derived if that letter is a capital already, or has no capital of one character, such as ǰ or ß.
  Later in a replacement, such a letter stays as it is, so "dǰ" is "Dǰ" even in all caps.
- Nor is a capital derived from a kept character, or from a small letter that isn't the capital's
  own pair, such as ς.
- The test finds one of the clashes with the fewest letters. It starts from small letters and leaves
  capitals till last, and otherwise goes by code point.
- That clash is the pair shown, if it's real. If it's false, some real pair is shown in its place.
  So a table that's refused for sharing an all-caps spelling, as with ш → sh and § → SH, may be shown
  a pair of other letters.
- A table that does without all caps has the ambiguities of that way of writing.
- Letters count as running together if either spelling of a capital would lie across them. So СХ is
  "S·H", though a lone Ш would be "Sh".
- `restore` accepts a needless separator, and either "Zh" or "ZH" anywhere, unless the table does
  without all caps. Where text that was written by hand has several readings, it takes the longest
  replacement first.
