# Reviews

## 2027-01-06, at 75dca74
One small bug, in which pair an ambiguity shows. No round trip failed, and nothing panicked.

### Bugs
1. **The pair shown isn't always one with the fewest letters.**
   - Input: `Table([('и', "i"), ('й', "i"), ('ь', "")]).ambiguity()`.
   - Right answer: "ь" and "" both give "". NOTES.md says that the test finds a clash with the
     fewest letters, and shows it if it's real. This one is real, and has one letter.
   - What it did: it showed "и" and "й", which have two. So did `reversible`, with or without a
     separator. With е → e and э → e in place of the first two rows, it shows "ь" and "".
   - Harm: little. The pair shown does collide, and the table is rightly refused.

### For the owner to decide
README.md or NOTES.md names each of these gaps. Each was tried, and could hurt a user.
1. **Asking for signs' capitals shuts out some ordinary text, and changes it if it's already stored.**
   The open question in NOTES.md isn't only about slips like "ОБь". It takes in an initial, as in
   "Лукач Дь.", and a title in the old spelling, as in "Въ лесахъ". With ь → ʹ and ъ → ʺ, both
   convert before asking, and are `Missing` afterwards. What was stored for them then restores as
   "Лукач ДЬ." and "ВЪ лесахъ", with no error. The other way round, a converter that hasn't been
   asked restores a stored "ОБЬ" as "ОБь", also with no error.
2. **Text stored by one table is misread by another, with no error.** With с → s and х → h, "сх" is
   stored as "sh", even with a separator, and restores as "ш" once ш → sh is added. With ü → ue and
   A to Z kept, a "MUELLER" that was stored without all caps restores as "MÜLLER" with them.
3. **Stored passages can stop restoring.** "OB{Ь}" is `Missing` once signs' capitals are asked for.
   A second `with_foreign` drops the first list, so after listing "I" and then "V", "tom {I}" is
   `Unreadable`.
4. **A table can lose its all caps unasked, and then be refused for it.** With а → a, ш → sh and
   § → ShA, no two texts collide with all caps. Yet ША is written "ShA", so `reversible()` fails
   with "§" and "ША".

### What was tried
All of it went through a caller that isn't committed. The model was written in Python for this review.
- 40,000 random tables against the model, with mixed case, marks, apostrophes, letters such as ǆ, ß,
  ı and ⅷ, shuffled rows, and signs and foreign lists in any order and repeated. That made about
  670,000 round trips, and as many restores of stored text after a random edit. All agreed.
- 4,000 tables made to have false clashes. Of those, 480 lost their all caps, and none of the 480
  had a real collision in texts of up to four letters.
- 22,360 real Cyrillic names, mostly of places and languages, as written and in capitals, by four
  Russian tables. All agreed with the model, and each one that converted came back.
- Empty texts and tables, control characters, emoji, Georgian, Turkish, nested and unclosed
  brackets, and a bracket or the separator in the source.
- Texts of up to four million characters, as runs of signs, marks, passages or missing characters.
  No call took over 1.5 s.
- Large tables. The ambiguity test took 5 s for the 138,552 named characters of Unicode. The worst
  was a contrived table, a reversed Huffman code: 2.4 s for 20,000 rows, and 30 s for 70,000, where
  README.md reports 3 s.
- The demo, and README.md's examples from a project that added the package.
