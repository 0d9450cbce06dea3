# Notes

## Rules that must always hold
These hold for every table and converter, whatever its options.
1. If my table was accepted as reversible, converting a text and converting back gives my text. That
   holds for any text of covered and foreign characters. Once I've asked for signs' capitals, it
   holds for those among capitals too, and a small sign there is refused.
2. I'm shown an ambiguity just if two different texts really convert alike, and the pair shown does.
3. No character is dropped or passed through silently. I'm told every missing one, and where it is.
4. My capitals stay capitals, and my small letters stay small.
5. A separator goes wherever letters would run together, and nowhere else.
6. The order of my rows, and of the characters that I keep, makes no difference to my table.
7. Unless I ask, a table in which two texts really collide with all caps never loses its all caps.
8. Each foreign character of my source is stored between brackets, and the brackets hold exactly the
   passages that the converter lists.
9. Listing foreign characters changes nothing that I've stored without them. A text that converted
   or restored without failing gives the same answer.
10. A message never gives a reason that's untrue.
11. A table that derives no capitals covers only my rows and kept characters, and writes each as its
    row says.

## Other rules that a user would notice
These are the ones that neither SPEC.md nor README.md gives.

### Letters and separators
- A letter of the source, the separator and a bracket are each one Unicode character. Text isn't
  normalized, so a letter followed by a combining accent is two characters, each with a row.
- The separator or a bracket may be in the source too, if it has a row or is stored as a sign's
  capital.
- Letters count as running together if either spelling of a capital would lie across them. So СХ is
  "S·H", though a lone Ш would be "Sh".
- `restore` accepts a needless separator. Where text that was written by hand has several readings,
  it takes the longest replacement first.
- `restore` reports missing characters first, wherever they stand, and only then unreadable text.

### Capitals
- A character's *neighbors* are the source's characters before and after it, whether they're kept,
  have rows or are foreign. Any run of apostrophes (U+0027, U+2019 and U+02BC) and combining marks
  (Mn, Mc and Me) is passed over, and nothing else is. A Greek title-case letter such as ᾼ is neither
  a capital nor a small letter.
- A capital is written in all caps if its next neighbor is a capital, or if the previous one is and
  the next isn't a small letter. So an initial is "Yu." even in a line of capitals. But one whose own
  row differs from what its small letter would give is always written as that row says.
- A capital goes on its replacement's first letter that has case, so "'e" becomes "'E". Later in a
  replacement, a letter that has no capital of one character stays as it is, so "dǰ" is "Dǰ" even in
  all caps.
- No capital is derived if that first letter is a capital already, or has no capital of one
  character, such as ǰ or ß. Nor is one derived from a kept character, or from a small letter that
  isn't the capital's own pair, such as ς.
- In a table that derives no capitals, a capital with no row is like any other character that isn't
  covered. It may be foreign, it isn't plain, and it's stored as a sign's capital if I ask for those.

### Ambiguities
- The test finds one of the clashes with the fewest letters, counting both texts, so a letter whose
  replacement is empty comes before any other. Among equals it starts from small letters and leaves
  capitals till last, and otherwise goes by code point.
- That clash is the pair shown, if it's real. If it's false, some real pair is shown in its place.
  So a table that's refused for sharing an all-caps spelling, as with ш → sh and § → SH, may be shown
  a pair of other letters.
- A table that does without all caps has the ambiguities of that way of writing, even if it lost
  them unasked. With а → a, ш → sh and § → ShA, ША is written "ShA", and then collides with §.

### Foreign passages
- The order and repeats of my list of foreign characters don't matter.
- A character is *plain* if the table keeps it or replaces it with itself. That counts a derived
  capital, by its spelling outside a word of capitals, so x → x makes X plain too.
- A passage begins at a foreign character, and runs through foreign and plain characters to the last
  foreign one that it can reach. It also takes in any plain combining marks that directly follow.
- A passage is *attached* if its neighbor on either side is a letter (category L). That letter may be
  in another passage.
- The brackets and the separator are checked against what's foreign when I list the characters. So a
  listed Ь can be a bracket only if I asked for signs' capitals first.
- A `Conflict` is about the opening bracket, or else the closing one, or else the separator. For a
  bracket it gives the first reason that applies: that it's the separator, is foreign, or is in a
  replacement.
- No reading runs across a bracket, so no separator is put in a passage or beside a bracket.
- In stored text, a passage runs from an opening bracket to the next closing one, and may be empty.
  The message about a faulty one blames the passage, in one wording for both faults. A stray closing
  bracket is text that no replacement matches.

### Signs' capitals
These are for a converter that I've asked. Asking again changes nothing.
- A sign has a capital of its own, so ß and ς are never signs.
- A sign, or its capital, is *among capitals* if its previous neighbor is a capital, and its next, if
  any, isn't a small letter. Here other signs and their capitals are passed over too. `restore` goes
  by the letters that it reads, whether they were spelled "Zh" or "ZH".
- A sign's capital is separated as the sign would be. It counts as a capital when "Zh" or "ZH" is
  chosen for its neighbors, unless it's a title-case letter such as ᾼ.
- A message names the small signs among capitals first, and then any other missing characters.
