# translit

A Stet package that converts between alphabets by your table, and back again. It checks whether the
table's output can be read back, shows two sources that collide if it can't, and puts a separator
between letters that would run together. Foreign passages can be stored between brackets, and Ь and
Ъ in headings of capitals.

Add it with `stet add DIR scope/translit`, and run the demo with `stet run demo/main.stet`.

```stet
import scope/translit

fn main() {
  rows: List<(Char, Str)> = [('с', "s"), ('х', "h"), ('ш', "sh"), ('о', "o"), ('д', "d"), ('у', "u")]
  table = translit.Table(rows, keep: " ,")

  if table.ambiguity() is some(ambiguity) {
    Console.print("{ambiguity}")  // "ш" and "сх" both give "sh"
  }

  converter = table.reversible(separator: '·')
  stored = converter.convert("Сход, ДУШ")
  Console.print(stored)  // S·hod, DUSH
  Console.print(converter.restore(stored))  // Сход, ДУШ

  _ = converter.convert("Дом") catch missing {
    Console.print("{missing}")  // missing from the table: "м" (U+043C) at 2
    return
  }
}
```

| Call | What it does | It fails with |
|-|-|-|
| `Table(rows, keep)` | Makes a table. Each character of `keep`, if you give it, stands for itself | `RepeatedLetter` |
| `Table(rows, keep, all_caps: false)` | Makes a table with no all caps, which writes ЖУК as ZhUK and doesn't read "ZH" as Ж | `RepeatedLetter` |
| `Table(rows, keep, derive_capitals: false)` | Makes a table that covers just your rows and kept characters, and has no all caps | `RepeatedLetter` |
| `table.ambiguity()` | Returns two sources with the same output, or none, by the Sardinas-Patterson test | |
| `table.convert_one_way(text)` | Converts with no separators, even by a table that can't be reversed | `Missing` |
| `table.reversible()` | Returns a converter, if the table has no ambiguity | `Ambiguity` |
| `table.reversible(separator)` | Returns a converter, if no replacement is empty, shared by two letters, or has the separator in it | `Ambiguity`, `SeparatorInUse` |
| `converter.with_foreign(characters, opening, closing)` | Returns a converter that also copies passages of those characters, between the two brackets | `Conflict` |
| `converter.with_sign_capitals()` | Returns a converter that also stores capitals such as Ь and Ъ, where they're among capitals | |
| `converter.convert(text)` | Converts a text so that it can be restored | `Missing` |
| `converter.restore(text)` | Gives back the original of a text that's exactly as `convert` wrote it | `Missing`, `Unreadable` |
| `converter.passages(text)` | Lists a source's foreign passages, each with its `position`, `text` and `is_attached` | `Missing` |

- **Missing characters.** `Missing.characters` lists all of them with their positions, which count
  characters (not bytes) from 0. Spaces, digits and punctuation need a row or a place in `keep`.
  From `restore`, "missing from the table" means that no replacement has the character, even if it
  has a row.
- **Capitals.** The row ж → zh also gives Жук → Zhuk and ЖУК → ZHUK. A capital's own row wins. If a
  replacement can't show a capital, as with ь → ', that capital is missing until you give it a row
  or ask for signs' capitals. Apostrophes and combining marks don't break a word of capitals, so
  ДАР'Я gives DAR'YA.
- **Separators.** One goes between two letters if some other reading of the text would run across
  them. A long replacement is always read whole, so "sh" is ш and "s·h" is сх.
- **Changing a table.** Restore a text with the rows, options and separator that converted it.
  One more row or kept character can change how other letters are read, with no error.

## Keep stored text exactly as it was written
**Only text that's exactly as the converter wrote it is sure to come back.** Text that was
normalized, joined from pieces or written one way can restore as something else, with no error.
Nothing in such a text shows that it happened, so `restore` can't warn you.
- **Normalized.** With е → e, э → è (U+00E8) and the stress mark U+0300 kept, "все" with that mark
  is stored as "vse" and the mark. If a database normalizes that to "vsè", it restores as "всэ".
- **Written one way.** With т → t, с → s and ц → ts, `convert` stores "детство" as "det·stvo". But
  `convert_one_way` writes "detstvo", which restores as "децтво".
- **Joined from pieces.** "дет" and "ство", converted apart and then joined, also make "detstvo".
  Join the sources first, or restore each piece by itself.

## Capitals as extra letters
Harvard-Kyoto writes ā as "A". That would clash with the capital that a → a gives, so ask for a
table that derives no capitals.
```stet
import scope/translit

fn main() {
  rows: List<(Char, Str)> =
    [('a', "a"), ('ā', "A"), ('m', "m"), ('n', "n"), ('ṇ', "N"), ('r', "r"), ('y', "y")]
  converter = translit.Table(rows, derive_capitals: false).reversible()

  stored = converter.convert("rāmāyaṇa")
  Console.print(stored)  // rAmAyaNa
  Console.print(converter.restore(stored))  // rāmāyaṇa

  _ = converter.convert("Rāma") catch missing {
    Console.print("{missing}")  // missing from the table: "R" (U+0052) at 0
    return
  }
}
```
Such a table covers just your rows and kept characters. Give a row to each capital that you need.
It's always written as that row says, so with Ж → Zh and У → U, ЖУ gives "ZhU". Separators, foreign
passages and signs' capitals work as they do for any table.

## Foreign passages
```stet
import scope/translit

fn main() {
  rows: List<(Char, Str)> = [('т', "t"), ('о', "o"), ('м', "m"), ('и', "i")]
  converter = translit.Table(rows, keep: " -").reversible().with_foreign("IVXo", '{', '}')

  stored = converter.convert("Том I-IV и X")
  Console.print(stored)  // Tom {I-IV} i {X}
  Console.print(converter.restore(stored))  // Том I-IV и X

  for passage in converter.passages("Тoм I") {  // The "o" is a Latin one.
    if passage.is_attached { Console.print("{passage.text} at {passage.position}") }  // o at 1
  }
}
```

- **Passages.** A listed character is foreign unless the table covers it. A passage runs from one
  foreign character to the last that it can reach, through any that the table keeps or replaces with
  themselves. NOTES.md has the exact rules.
- **Brackets.** They may be the same character. A bracket can't be the separator, foreign or in any
  replacement, and the separator can't be foreign. `Conflict` has the `character` and the `reason`.
- **Typing mistakes.** A Latin "o" in Толстой is no longer missing once it's foreign. To find it,
  look for passages that are *attached*, which have a letter just before or after them.
- **Faulty passages.** A stored one that's unclosed, or holds a character that it can't, is
  `Unreadable` at its opening bracket, with `is_passage` set.
- **Stored text.** Turning this on changes nothing that converted or restored before. Once passages
  are stored, keep the same brackets, and don't take characters off the list.

## Ь and Ъ in headings of capitals
```stet
import scope/translit

fn main() {
  rows: List<(Char, Str)> = [('о', "o"), ('б', "b"), ('ш', "sh"), ('ю', "yu"), ('ь', "ʹ")]
  converter = translit.Table(rows, keep: " ,").reversible().with_sign_capitals()

  stored = converter.convert("Обь, ОБЬ, ШЬЮ")
  Console.print(stored)  // Obʹ, OBʹ, SHʹYU
  Console.print(converter.restore(stored))  // Обь, ОБЬ, ШЬЮ

  _ = converter.convert("обЬ, ОБь") catch missing {
    // "ь" (U+044C) at 7 is a small sign among capitals; missing from the table: "Ь" (U+042C) at 2
    Console.print("{missing}")
    return
  }
}
```

- **Signs.** A small letter is a *sign* if its replacement has no letter with case, and the table
  doesn't cover its capital. That capital is written just as the sign is, as the standards do.
- **Among capitals.** A sign's capital is stored, and restored, where a capital comes before it and
  no small letter comes next. Anywhere else it's missing. NOTES.md has the exact rules.
- **A small sign among capitals is refused,** as in "ОБь" or a lone "Вь", since it would come back
  as a capital. It's listed in `Missing`, with `is_small_sign` set. If you need those, give the
  capital a row of its own.
- **Foreign passages.** Ask for the two in either order. A sign's capital is never foreign.
- **Stored text.** Restore a text as it was converted, asked or not. Otherwise an "ОБь" that you
  stored before asking comes back as "ОБЬ", with no error, and a passage that holds Ь is refused.

## When a table has no all caps
A *false clash* is two texts that would collide only with "ZH" written for "Zh", or the other way
round. If two texts really collide, a table keeps its all caps and is ambiguous, whatever false
clashes it has besides.

**A table that has clashes, all of them false, does without all caps unasked,** since `restore` takes
either spelling of a capital anywhere. With а → a, ш → sh and § → aSHa, no text but § gives "aSHa",
yet that could be read as аШа. So this table writes ША as "ShA".

**To read text that an earlier version stored, you may need `all_caps: false`.** You do if that
version wrote your words of capitals as "ZhUK" or "MUeLLER". It did so for some tables that keep
capitals or have them in replacements, such as ü → ue with A to Z kept. Such a table may now have
all caps, and would restore a stored "MUELLER" as MÜLLER, with no error.

The opposite is rare. If a table's only real collisions needed a spelling like "DAR'Ya", it had all
caps and now loses them. To read its old text, add two rows that collide and whose characters you
don't otherwise use, such as ① → # and ② → ##.

## Matching failures
`MissingCharacter` has gained the field `is_small_sign`, and `Unreadable` has gained `is_passage`.
A pattern has to name every field or end in `..`, so change an older `Unreadable { position }` to
`Unreadable { position, .. }`. Both fields are false unless you set them, and count in `==`.

## What's proved
- **The round trip.** A converter converts any text that has no missing characters, and the same
  converter restores the original. That holds with or without a separator, derived capitals,
  all caps, foreign passages and signs' capitals. Nothing checks that you restore with the same
  converter, and another may give a different text with no error.
- **Missing characters.** Converting, or listing passages, fails exactly when a character is
  missing, and the failure gives every place where one is, in order. A character is missing if it's
  neither covered nor foreign. After `with_sign_capitals`, signs go by where they stand: among
  capitals, Ь is accepted and ь is missing, even in "Дь." or "Въ", and elsewhere it's the other way
  round. `restore` lists in the same way the characters that aren't the separator, a bracket,
  foreign or in any replacement. When converting or listing, a character has `is_small_sign` set
  just if it's a small sign among capitals.
- **Your rows.** A table covers just the letters that have a row or are kept, and the capitals that
  those rows give. Each letter is replaced as its row says. `Table` fails exactly when some letter
  has two different replacements, and `RepeatedLetter` names such a letter. The same rows and kept
  characters make the same table, in any order.
- **No derived capitals.** With `derive_capitals: false`, rows give no capitals and there's no all
  caps. The table covers just the letters that have a row or are kept, and writes each as its own
  row says, whatever is beside it.
- **Capitals.** Which capitals a row gives, how each is spelled, and where "ZH" takes the place of
  "Zh", all follow the rules in NOTES.md. A table with all caps uses them throughout a word of two or
  more capitals, wherever that word's apostrophes and marks are. But only a small letter's row gives
  an all-caps spelling, so Ж → Zh stays "Zh" unless the table has ж → zh too.
- **Doing without all caps.** A table has either all of its all-caps spellings or none. It has none
  if you pass `all_caps: false` or `derive_capitals: false`. Otherwise it loses them only if it has
  a false clash and no two texts, of any length, really collide with all caps.
- **Ambiguities.** `ambiguity()` is none exactly when no two texts get the same output from
  `convert_one_way`, and `reversible()` accepts just those tables. The two sources of any `Ambiguity`
  differ, and both give its output.
- **Refusing a separator.** `reversible(separator)` succeeds exactly when no replacement is empty,
  shared by two letters, or has the separator in it.
- **Separators.** `convert` puts one between two letters exactly where some reading of the
  unseparated text has a replacement lying across the boundary. Apart from separators, passages and
  signs' capitals, it writes what `convert_one_way` does. Each stretch outside the passages is
  separated as if it stood alone, though a foreign neighbor still counts in choosing "Zh" or "ZH".
- **Unreadable text.** `restore` succeeds exactly when the text is made of replacements, separators
  and closed passages. A passage may hold foreign characters, and any that the table replaces with
  themselves. The position in `Unreadable` is the furthest that any reading gets, so a bad passage
  is reported at its opening bracket. `is_passage` is set just if an opening bracket is there.
- **Refusing brackets.** `with_foreign` succeeds exactly when neither bracket is the separator,
  foreign or in a replacement, and the separator isn't foreign. A `Conflict` names a character at
  fault, with a reason that's true of it.
- **Passages.** The foreign characters are just those in your latest list that aren't covered. Where
  each passage begins and ends, and whether it's attached, follow the rules in NOTES.md. Every
  foreign character is in a listed passage, and the brackets hold exactly those passages, in order.
- **Stored text.** A text that converted or restored before your first `with_foreign` gives the same
  answer after it. That doesn't hold for a second call, whose list and brackets replace the first's,
  or for `with_sign_capitals`.
- **Signs' capitals.** Which letters are signs, and when one is among capitals, follow the rules in
  NOTES.md. After `with_sign_capitals`, a sign's capital is never foreign, and among capitals it's
  written with the sign's replacement. Other letters are spelled by the same rules as before.
  `restore` gives the capital for just those signs that it reads among capitals.
- **No call panics, and every call ends,** unless it runs out of memory.

Throughout, the replacements include those of capitals and kept characters. The main claims are in
translit.stet and proved.stet. The rules from NOTES.md are stated apart from the code, in
src/definitions/.

The proofs take Stet's standard library as given, and its `unicode` package for which characters are
capitals, and of what, and which are letters or marks.

## What's only tested
- That a table whose clashes are all false does lose its all caps. Generated tables that mix cases
  or keep capitals are compared with a model.
- That the rules for capitals make sense in every script. Each small or capital letter of Unicode is
  tried, as a letter, as a sign and at the start of a replacement.
- That the pair shown for an ambiguity has the fewest letters. Small tables are compared with a
  search of every short text.
- Which of several equally short pairs is shown, which `Conflict` is given when there are several,
  and the wording of messages.

Speed is only measured. Converting and restoring take time in proportion to the text, and more if
the replacements have many lengths. A million letters have taken about 0.15 s with a Russian table,
and 4 s with a table of emoji names. `Table`, `ambiguity()` and `reversible()` may each run the
ambiguity test. For short codes its time grows about in proportion to the rows, and the three calls
have taken 0.3 to 0.6 s in all for 70,000. It can still be quadratic if the search has to follow
sources of thousands of letters: a chain of 20,000 rows has taken 1 s. If the first clash that it
finds is false, a second search follows, which has taken up to 3 s more for 70,000 rows.
With foreign characters, converting, restoring and listing have each taken up to about 0.1 s for a
million characters, even where every other one is a passage. Asking for signs' capitals has added
about 0.02 s for a million characters, however long the runs of signs.
