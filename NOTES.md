# Notes

## Open questions about the spec
- **Can a letter of the source be several characters?** "Which may be several letters long" is
  taken to describe the replacements. A letter is one Unicode character.
- **What is the capital of a replacement that has none,** such as ь → '? Writing ' for Ь too would
  lose the capital, so Ь is reported as missing until the table gives it a row.
- **Are spaces, digits and punctuation "missing from the table"?** Yes, unless the table lists them.
  One that passed through unchecked could be read back as part of a replacement.

## Rules that must always hold
1. If my table was accepted as reversible, converting a text and converting back gives my text.
2. An ambiguity that I'm shown is real: its two sources differ, and convert to the same output.
3. No character is dropped or passed through silently. I'm told every missing one, and where it is.
4. My capitals stay capitals, and my small letters stay small.
5. A separator goes wherever letters would run together, and nowhere else.

## Other rules that a user would notice
- Text isn't normalized. A letter followed by a combining accent is two characters, each with a row.
- The separator is one character. It may also be a letter of the source, if it has a row.
- A row may be repeated if it has the same replacement each time.
- A capital is written in all caps if the next character is a capital, or if the previous one is and
  the next isn't a small letter. So an initial is "Yu." even in a line of capitals.
- A capital whose own row differs from what its small letter would give is always written as that
  row says.
- A capital isn't derived from a kept character, from a replacement that begins with a capital, or
  from a small letter that isn't the capital's own pair, such as ς.
- If the clash that the test finds needs "ZH" where "Zh" would be written, or the other way round,
  the whole table does without all caps, and writes ЖУК as ZhUK. Its ambiguities are then those of
  that way of writing. This takes an unusual table, such as one that has ш → sh and either
  has § → SH or keeps both S and H. It holds even if the table is then given a separator.
- Letters count as running together if either spelling of a capital would lie across them. So СХ is
  "S·H", though a lone Ш would be "Sh".
- `restore` accepts a needless separator, and either "Zh" or "ZH" anywhere. Where text that was
  written by hand has several readings, it takes the longest replacement first.
