# Reviews

## 2027-01-06, at 75dca74
One small bug, in which pair an ambiguity shows. No round trip failed, and nothing panicked.

### Bugs
1. **The pair shown isn't always one with the fewest letters.**
   - Input: `Table([('и', "i"), ('й', "i"), ('ь', "")]).ambiguity()`.
   - Right answer: "ь" and "" both give "". NOTES.md says that the test finds a clash with the
     fewest letters, and shows it if it's real. This one is real, and has one letter.
   - What it did: it showed "и" and "й", which have two. So did `reversible`, with or without a
     separator. With е → e and э → e in place of the first two rows, it shows "ь" and "".
   - Harm: little. The pair shown does collide, and the table is rightly refused.

### For the owner to decide
README.md or NOTES.md names each of these gaps. Each was tried, and could hurt a user.
1. **Asking for signs' capitals shuts out some ordinary text, and changes it if it's already stored.**
   The open question in NOTES.md isn't only about slips like "ОБь". It takes in an initial, as in
   "Лукач Дь.", and a title in the old spelling, as in "Въ лесахъ". With ь → ʹ and ъ → ʺ, both
   convert before asking, and are `Missing` afterwards. What was stored for them then restores as
   "Лукач ДЬ." and "ВЪ лесахъ", with no error. The other way round, a converter that hasn't been
   asked restores a stored "ОБЬ" as "ОБь", also with no error.
2. **Text stored by one table is misread by another, with no error.** With с → s and х → h, "сх" is
   stored as "sh", even with a separator, and restores as "ш" once ш → sh is added. With ü → ue and
   A to Z kept, a "MUELLER" that was stored without all caps restores as "MÜLLER" with them.
3. **Stored passages can stop restoring.** "OB{Ь}" is `Missing` once signs' capitals are asked for.
   A second `with_foreign` drops the first list, so after listing "I" and then "V", "tom {I}" is
   `Unreadable`.
4. **A table can lose its all caps unasked, and then be refused for it.** With а → a, ш → sh and
   § → ShA, no two texts collide with all caps. Yet ША is written "ShA", so `reversible()` fails
   with "§" and "ША".

### What was tried
All of it went through a caller that isn't committed. The model was written in Python for this review.
- 40,000 random tables against the model, with mixed case, marks, apostrophes, letters such as ǆ, ß,
  ı and ⅷ, shuffled rows, and signs and foreign lists in any order and repeated. That made about
  670,000 round trips, and as many restores of stored text after a random edit. All agreed.
- 4,000 tables made to have false clashes. Of those, 480 lost their all caps, and none of the 480
  had a real collision in texts of up to four letters.
- 22,360 real Cyrillic names, mostly of places and languages, as written and in capitals, by four
  Russian tables. All agreed with the model, and each one that converted came back.
- Empty texts and tables, control characters, emoji, Georgian, Turkish, nested and unclosed
  brackets, and a bracket or the separator in the source.
- Texts of up to four million characters, as runs of signs, marks, passages or missing characters.
  No call took over 1.5 s.
- Large tables. The ambiguity test took 5 s for the 138,552 named characters of Unicode. The worst
  was a contrived table, a reversed Huffman code: 2.4 s for 20,000 rows, and 30 s for 70,000, where
  README.md reports 3 s.
- The demo, and README.md's examples from a project that added the package.

## 2027-01-06, second review, at 9398130
No new bug. The code hasn't changed since the review above, so its bug and its four gaps still stand.

### For the owner to decide
Each of these follows from a rule in README.md or NOTES.md. Each was tried, and could hurt a user.
They use the demo's Russian rows and the separator ·, unless they give rows of their own.
1. **Stored text that gets normalized can be misread, with no error.** With U+0300 kept, "все" with
   that stress mark is stored as "vse" and the mark, and "всэ" as "vsè". The two look the same, and
   Unicode counts them as equivalent, but they get no separator. If a database or an editor puts the
   first in NFC, it restores as "всэ". NOTES.md says only that text isn't normalized, and README.md
   doesn't warn that stored text must be kept exactly.
2. **`restore` guesses at text with no separators, with no error.** `convert_one_way` writes "Сходня"
   as "Shodnya" and "детство" as "detstvo", which restore as "Шодня" and "децтво". That changed 1,130
   of 14,022 real Russian texts. Joining stored pieces does the same, as "с" and "ход" come back as
   "шод". No call tells the owner of an older catalog which entries have a second reading.
3. **A mistyped word of one letter isn't attached.** README.md says to find Latin look-alikes among
   the attached passages. With the Latin letters foreign, that misses the Latin "A" in "Чехов A. П."
   and the Latin "c" in "Дама c собачкой". Both were `Missing` before `with_foreign`.
4. **A large table of short codes can take a minute to check.** The slow case above isn't only a
   Huffman code. Give each of 92,853 ideographs "_" and its own random code of one to five letters
   from a to y, much as an input method does, and add ж → zh. `Table`, `ambiguity()` and
   `reversible()` then took 21, 22 and 23 s, and 13 s each for 70,000 rows, where README.md reports
   3 s. A Sardinas-Patterson test in Python gave the same answer in 0.3 s. A user who means to pass
   a separator still waits for `Table`.
5. **A scheme that uses capitals as extra letters is refused, for a letter that has no row.** With
   a → a and ā → A, as in Harvard-Kyoto, `reversible` fails since "ā" and "A" both give "A". With
   с → s and ш → S, it fails with "ш" and "С", even with a separator and `all_caps: false`. Keeping
   "a" in place of its row, or giving С a spare row, gets around it. Nothing turns derived capitals off.

### What was tried
All of it went through callers that aren't committed, in projects that added the package.
- Languages other than Russian: Serbian (with "lj" and with "ǉ"), Ukrainian with tie marks, Greek,
  Armenian, Georgian, Esperanto, German, and Korean with 11,172 rows. The texts were programs'
  translated messages and names, as written and in capitals, with a separator, foreign passages and
  signs. About 460,000 converted, and each one came back.
- The ticket's promise to programs that don't ask. On 20,000 random tables, the same caller got the
  same answers and messages as at 0c37ac4, before signs, and at 375cfd4, before passages. Four
  million characters took the same time as at 0c37ac4.
- README.md's advice on text that an earlier version stored. Of 16,404 random tables accepted at
  c37bc1d and at 08f420d, 16,247 restore their old texts as they are, and the rest do with
  `all_caps: false`. None needed the two colliding rows, so that advice wasn't put to the test.
- `stet release` of the package and of a program that imports it, and `stet prove deps` there, which
  has none of the package's saved proofs. All passed.
- A converter made as a `const`, one used by 200 tasks at once, and one built for JavaScript, with
  letters beyond U+FFFF. The JavaScript one also had a byte order mark and U+0000.
- 92,853 foreign characters with as many short texts, and a replacement of 3,001 characters. Each
  took under half a second in all.
