# Notes

## Open questions about the spec
- **Should one false clash cost a whole table its all caps, with no warning?** It does today. With
  ü → ue and only A to Z kept, MÜLLER is written MUeLLER, even with a separator. The table could
  instead keep its all caps and be reported as ambiguous, since MÜLLER and MUELLER would then
  collide. It would need a separator, and text that it has already stored would be read differently.

## Rules that must always hold
1. If my table was accepted as reversible, converting a text and converting back gives my text.
2. An ambiguity that I'm shown is real: its two sources differ, and convert to the same output.
3. No character is dropped or passed through silently. I'm told every missing one, and where it is.
4. My capitals stay capitals, and my small letters stay small.
5. A separator goes wherever letters would run together, and nowhere else.
6. The order of my rows, and of the characters that I keep, makes no difference to my table.

## Other rules that a user would notice
- A letter of the source is one Unicode character. Only a replacement may be several.
- A capital whose replacement can't show a capital, as with ь → ', is missing until it has a row.
- Spaces, digits and punctuation are missing unless they have a row or are kept.
- Text isn't normalized. A letter followed by a combining accent is two characters, each with a row.
- The separator is one character. It may also be a letter of the source, if it has a row.
- A row may be repeated if it has the same replacement each time.
- A capital is written in all caps if the next character is a capital, or if the previous one is and
  the next isn't a small letter. So an initial is "Yu." even in a line of capitals. Any run of
  apostrophes (U+0027, U+2019 and U+02BC) and combining marks (Mn, Mc and Me) on either side is
  passed over, and nothing else is. That goes by the source's characters, kept or with rows.
- A capital whose own row differs from what its small letter would give is always written as that
  row says.
- A capital goes on its replacement's first letter that has case, so "'e" becomes "'E". It isn't
  derived if that letter is a capital already, or has no capital of one character, such as ǰ or ß.
  Later in a replacement, such a letter stays as it is, so "dǰ" is "Dǰ" even in all caps.
- Nor is a capital derived from a kept character, or from a small letter that isn't the capital's
  own pair, such as ς.
- The test finds one of the clashes with the fewest letters. It starts from small letters and leaves
  capitals till last, and otherwise goes by code point.
- If the clash that the test finds needs "ZH" where "Zh" would be written, or the other way round,
  the whole table does without all caps, and writes ЖУК as ZhUK. Its ambiguities are then those of
  that way of writing. This takes an unusual table, such as one that has ш → sh and either
  has § → SH or keeps both S and H. It holds even if the table is then given a separator.
- Letters count as running together if either spelling of a capital would lie across them. So СХ is
  "S·H", though a lone Ш would be "Sh".
- `restore` accepts a needless separator, and either "Zh" or "ZH" anywhere, unless the table does
  without all caps. Where text that was written by hand has several readings, it takes the longest
  replacement first.
