# Notes

## Rules that must always hold
1. If my table was accepted as reversible, converting a text and converting back gives my text, with
   or without all caps. That holds for any text of covered and foreign characters. Once I've asked
   for signs' capitals, it holds for those among capitals too, and a small sign there is refused.
2. I'm shown an ambiguity just if two different texts really convert alike, and the pair shown does.
3. No character is dropped or passed through silently. I'm told every missing one, and where it is.
4. My capitals stay capitals, and my small letters stay small.
5. A separator goes wherever letters would run together, and nowhere else.
6. The order of my rows, and of the characters that I keep, makes no difference to my table.
7. Unless I ask, a table in which two texts really collide with all caps never loses its all caps.
8. Each foreign character of my source is stored between brackets, and the brackets hold exactly the
   passages that the converter lists.
9. Listing foreign characters changes nothing that I've stored. A text that converted or restored
   without failing gives the same answer.
10. A message never gives a reason that's untrue.
11. A table that derives no capitals covers only my rows and kept characters, and writes each as its
    row says. All of these rules hold for it.

## Other rules that a user would notice
- A letter of the source is one Unicode character. Only a replacement may be several.
- A capital whose replacement can't show a capital, as with ь → ', is missing until it has a row,
  unless it's stored as a sign's capital.
- Spaces, digits and punctuation are missing unless they have a row, are kept or are foreign.
- Text isn't normalized. A letter followed by a combining accent is two characters, each with a row.
- The separator is one character. It may also be a letter of the source, if it has a row.
- A row may be repeated if it has the same replacement each time.
- A capital is written in all caps if the next character is a capital, or if the previous one is and
  the next isn't a small letter. So an initial is "Yu." even in a line of capitals. Any run of
  apostrophes (U+0027, U+2019 and U+02BC) and combining marks (Mn, Mc and Me) on either side is
  passed over, and nothing else is. That goes by the source's characters, whether they're
  kept, have rows or are foreign.
- A capital whose own row differs from what its small letter would give is always written as that
  row says.
- A capital goes on its replacement's first letter that has case, so "'e" becomes "'E". It isn't
  derived if that letter is a capital already, or has no capital of one character, such as ǰ or ß.
  Later in a replacement, such a letter stays as it is, so "dǰ" is "Dǰ" even in all caps.
- Nor is a capital derived from a kept character, or from a small letter that isn't the capital's
  own pair, such as ς.
- The test finds one of the clashes with the fewest letters, counting both texts, so a letter whose
  replacement is empty comes before any other. Among equals it starts from small letters and leaves
  capitals till last, and otherwise goes by code point.
- That clash is the pair shown, if it's real. If it's false, some real pair is shown in its place.
  So a table that's refused for sharing an all-caps spelling, as with ш → sh and § → SH, may be shown
  a pair of other letters.
- A table can't insist on all caps. One that derives no capitals has none, whatever `all_caps` is,
  and even if it has rows for both ж → zh and Ж → Zh.
- In such a table, a capital with no row is like any other character that isn't covered. It may be
  foreign, it isn't plain, and it's stored as a sign's capital if I ask for those.
- A table whose clashes are all false loses its all caps, even if that makes it ambiguous. With
  а → a, ш → sh and § → ShA, ША is written "ShA", and then collides with §.
- A table that does without all caps has the ambiguities of that way of writing.
- Letters count as running together if either spelling of a capital would lie across them. So СХ is
  "S·H", though a lone Ш would be "Sh".
- `restore` accepts a needless separator, and either "Zh" or "ZH" anywhere, unless the table does
  without all caps. Where text that was written by hand has several readings, it takes the longest
  replacement first.

### Foreign passages
- A character is *foreign* if I list it and the table doesn't cover it. The list's order and repeats
  don't matter. A second list, with its brackets, takes the place of the first.
- A character is *plain* if the table keeps it or replaces it with itself. That counts a derived
  capital, by its spelling outside a word of capitals, so x → x makes X plain too.
- The table is accepted or refused before the brackets are looked at. A bracket is then refused if
  it's the separator, is foreign, or is in any replacement, counting capitals and kept characters.
  A foreign separator is refused too. The failure gives the first of those reasons that applies, for
  the opening bracket, then the closing one, and then the separator.
- The two brackets may be the same. A bracket in the source is missing, unless it has a row or is
  stored as a sign's capital.
- A passage begins at a foreign character, and runs through foreign and plain characters to the last
  foreign one that it can reach. It also takes in any plain combining marks that directly follow.
- No reading runs across a bracket. Each stretch outside the passages gets the separators that it
  would need alone, so there's none in a passage or beside a bracket.
- In stored text, a passage runs from an opening bracket to the next closing one. It may hold any
  foreign and plain characters, or none. One that's unclosed, or holds anything else, is unreadable
  at its opening bracket, if a reading gets that far. The message then blames the passage, in one
  wording for both faults. A stray closing bracket is text that no replacement matches.
- `restore` first reports the characters that aren't foreign, a bracket, the separator or in any
  replacement, wherever they stand.
- A passage is *attached* if the source character just before or just after it is a letter (category
  L), passing over apostrophes and combining marks as capitals do. That letter may be in another
  passage.
- Listing passages fails just as converting would. A converter with no foreign characters lists none.

### Signs' capitals
These are for a converter that I've asked. Asking again changes nothing.
- A small letter is a *sign* if its row's replacement has no letter with case, and it has a capital
  of its own that isn't covered. So ß and ς are never signs.
- A sign, or its capital, is *among capitals* if the character before it is a capital, and the one
  after it, if any, isn't a small letter. That goes by the source's characters, foreign ones
  included. It passes over apostrophes, combining marks, and other signs and their capitals.
- A sign's capital among capitals is written with the sign's replacement, and is separated as the
  sign would be. Anywhere else it's missing. A small sign is missing just if it's among capitals.
- A message calls each such small sign "a small sign among capitals". Those come first, and then any
  other characters, which it calls "missing from the table".
- A sign's capital counts as a capital when "Zh" or "ZH" is chosen for its neighbors. The exception,
  here as everywhere, is a Greek title-case letter such as ᾼ, which is neither capital nor small.
- `restore` gives the capital for a sign that's read among capitals, whether "Zh" or "ZH" was read.
- A sign's capital is never foreign, whichever I ask for first, so a stored passage can't hold one.
  Brackets and the separator are checked against what's foreign when I list the characters.
