# Notes

## Open questions about the spec
- **Can a letter of the source be several characters?** "Which may be several letters long" is
  taken to describe the replacements. A letter is one Unicode character.
- **What is the capital of a replacement that has none,** such as ь → '? Writing ' for Ь too would
  lose the capital, so Ь is reported as missing until the table gives it a row.
- **Are spaces, digits and punctuation "missing from the table"?** Yes, unless the table lists them.
  One that passed through unchecked could be read back as part of a replacement.

## Rules that must always hold
1. If my table was accepted as reversible, converting a text and converting back gives my text.
2. An ambiguity that I'm shown is real: its two sources differ, and convert to the same output.
3. No character is dropped or passed through silently. I'm told every missing one, and where it is.
4. My capitals stay capitals, and my small letters stay small.
5. A separator goes wherever letters would run together, and nowhere else.
