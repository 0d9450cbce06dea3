# translit

This Stet package converts text from one alphabet to another by a table that you supply, and
converts it back. It's for catalogs and the like, which store names in another alphabet and later
need the originals.

The hard part is that letters can run together. If с is written "s", х is "h" and ш is "sh", then a
stored "sh" could be either ш or сх. The package checks your table for this, and shows you two texts
that would be stored alike. If you give it a separator, it puts that wherever letters would run
together, so that the original always comes back.

## Converting a text and getting it back
Add the package to your project with `stet add DIR scope/translit`, where DIR is this folder. Then
this program runs as it is, and prints what its comments say.

```stet
import scope/translit

fn main() {
  rows: List<(Char, Str)> = [('с', "s"), ('х', "h"), ('ш', "sh"), ('о', "o"), ('д', "d"), ('у', "u")]
  table = translit.Table(rows, keep: " ,")

  if table.ambiguity() is some(ambiguity) {
    Console.print("{ambiguity}")  // "ш" and "сх" both give "sh"
  }

  converter = table.reversible(separator: '·')
  stored = converter.convert("Сход, ДУШ")
  Console.print(stored)  // S·hod, DUSH
  Console.print(converter.restore(stored))  // Сход, ДУШ

  _ = converter.convert("Дом") catch missing {
    Console.print("{missing}")  // missing from the table: "м" (U+043C) at 2
    return
  }
}
```

1. **Make a table.** Each row has a letter and its replacement, and each character of `keep` stands
   for itself. Spaces, digits and punctuation need a row or a place in `keep` too. A small letter's
   row also gives its capital, so ж → zh turns Жук into "Zhuk" and ЖУК into "ZHUK".
2. **Ask for a converter.** `reversible` gives you one only if its output can be read back. A table
   with no ambiguity needs no separator. With one, a long replacement is always read whole, so "sh"
   is ш and "s·h" is сх.
3. **Convert and restore.** If a text has characters that the table doesn't cover, the call fails
   with `Missing`, whose `characters` lists them all. Positions count characters, not bytes, from 0.
   From `restore`, "missing from the table" means that no replacement has the character, even if it
   has a row.

To see a whole Russian table at work, run `stet run demo/main.stet` in this folder.

## Keep stored text exactly as it was written
**Only text that's exactly as the converter wrote it is sure to come back.** Other text can restore
as something else, with no error. Nothing in such a text shows what happened, so `restore` can't
warn you.
- **Don't normalize it.** With е → e, э → è (U+00E8) and the stress mark U+0300 kept, "все" with that
  mark is stored as "vse" and the mark. If a database normalizes that to "vsè", it restores as "всэ".
- **Don't restore what was written one way.** With т → t, с → s and ц → ts, `convert` stores
  "детство" as "det·stvo". But `convert_one_way` writes "detstvo", which restores as "децтво".
- **Don't join stored pieces.** "дет" and "ство", converted apart and then joined, also make
  "detstvo". Join the sources first, or restore each piece by itself.

**Restore a text with the rows, options and separator that converted it.** Nothing checks that you
do, and one more row or kept character can change how other letters are read, with no error. With
just с → s and х → h, "сх" is stored as "sh", which restores as "ш" once you add ш → sh.

## What's proved
Stet proves these things for every table and every text. Each option's section, further down, says
what else is proved about that option. Throughout, the replacements include those of capitals and
kept characters.

- **The original comes back.** A converter converts any text that has no missing characters, and the
  same converter restores the original. That holds with or without a separator, and with any of the
  options.
- **Every missing character is reported.** Converting fails exactly when a character is missing, and
  the failure gives every place where one is, in order. `restore` lists in the same way the
  characters that aren't the separator, a bracket, foreign or in any replacement.
- **Your rows are followed.** A table covers just the letters that have a row or are kept, and the
  capitals that those rows give. Each letter is replaced as its row says. The same rows and kept
  characters make the same table, in any order. `Table` fails exactly when some letter has two
  different replacements, and `RepeatedLetter` names such a letter.
- **An ambiguity is always real, and none is missed.** `ambiguity()` is none exactly when no two
  texts get the same output from `convert_one_way`, and `reversible()` accepts just those tables.
  The two sources of any `Ambiguity` differ, and both give its output.
- **A separator is refused only for cause.** `reversible(separator)` succeeds exactly when no
  replacement is empty, shared by two letters, or has the separator in it.
- **Separators go just where they're needed.** `convert` puts one between two letters exactly where
  some reading of the unseparated text has a replacement lying across the boundary. Apart from
  separators, foreign passages and signs' capitals, it writes what `convert_one_way` does.
- **Unreadable text is refused.** `restore` succeeds exactly when the text is made of replacements,
  separators and, if you ask for them, foreign passages. The position in `Unreadable` is the furthest
  that any reading gets.
- **No call panics, and every call ends,** unless it runs out of memory.

The proofs take Stet's standard library as given. They also rely on its `unicode` package for which
characters are capitals, and of what, and which are letters or marks.

## What's only tested
- The pair that's shown for an ambiguity has the fewest letters. The tests compare small tables with
  a search of every short text.
- The rules for capitals make sense in every script. The tests try each small or capital letter of
  Unicode as a letter, as a sign and at the start of a replacement.
- A table whose clashes are all false does lose its all caps (see "Doing without all caps"). The
  tests compare generated tables that mix cases or keep capitals with a model.
- Only tests check the wording of messages, which of several equally short pairs is shown, and which
  `Conflict` is given when there are several.

Speed is only measured, and the figures are under "Speed".

## The calls
| Call | What it does | It fails with |
|-|-|-|
| `Table(rows, keep)` | Makes a table. You can leave out `keep` | `RepeatedLetter` |
| `Table(rows, keep, all_caps: false)` | Makes a table that writes ЖУК as "ZhUK" | `RepeatedLetter` |
| `Table(rows, keep, derive_capitals: false)` | Makes a table that covers just your rows and kept characters | `RepeatedLetter` |
| `table.ambiguity()` | Returns two sources with the same output, or none, by the Sardinas-Patterson test | |
| `table.convert_one_way(text)` | Converts with no separators, even by a table that can't be reversed | `Missing` |
| `table.reversible()` | Returns a converter, if the table has no ambiguity | `Ambiguity` |
| `table.reversible(separator)` | Returns a converter that uses the separator | `Ambiguity`, `SeparatorInUse` |
| `converter.with_foreign(characters, opening, closing)` | Returns a converter that also copies passages of those characters, between the two brackets | `Conflict` |
| `converter.with_sign_capitals()` | Returns a converter that also stores capitals such as Ь and Ъ, where they're among capitals | |
| `converter.convert(text)` | Converts a text so that it can be restored | `Missing` |
| `converter.restore(text)` | Gives back the original of a text that's exactly as `convert` wrote it | `Missing`, `Unreadable` |
| `converter.passages(text)` | Lists a source's foreign passages, if any, each with its `position`, `text` and `is_attached` | `Missing` |

## Capitals
With ж → zh, the capital Ж is usually written "Zh". In a word of capitals it's written "ZH", which is
called *all caps*. Apostrophes and combining marks don't break such a word, so ДАР'Я gives "DAR'YA".

A capital's own row wins over the one that it would be given. If a replacement can't show a capital,
as with ь → ', that capital is missing until you give it a row or ask for signs' capitals.

It's proved that the rules in NOTES.md decide which capitals a row gives, how each is spelled, and
where "ZH" takes the place of "Zh". A table with all caps uses them throughout a word of two or more
capitals, wherever that word's apostrophes and marks are. But only a small letter's row gives an
all-caps spelling, so Ж → Zh stays "Zh" unless the table has ж → zh too.

### Doing without all caps
With `all_caps: false`, a table writes ЖУК as "ZhUK", and doesn't read "ZH" as Ж.

**A table may also do without all caps unasked,** and you can't insist on them. That's because
`restore` takes either spelling of a capital anywhere. With а → a, ш → sh and § → aSHa, no text but §
gives "aSHa", yet that could be read as аШа. Two texts like these, which would collide only with "SH"
written for "Sh" or the other way round, are a *false clash*. A table that has clashes, all of them
false, loses its all caps, so this one writes ША as "ShA". If two texts really collide, a table keeps
its all caps and is ambiguous, whatever false clashes it has besides.

It's proved that a table has either all of its all-caps spellings or none. Unless you ask, it loses
them only if it has a false clash and no two texts, of any length, really collide with all caps.

### Capitals as extra letters
Harvard-Kyoto writes ā as "A". That would clash with the capital that a → a gives, so ask for a
table that derives no capitals.
```stet
import scope/translit

fn main() {
  rows: List<(Char, Str)> =
    [('a', "a"), ('ā', "A"), ('m', "m"), ('n', "n"), ('ṇ', "N"), ('r', "r"), ('y', "y")]
  converter = translit.Table(rows, derive_capitals: false).reversible()

  stored = converter.convert("rāmāyaṇa")
  Console.print(stored)  // rAmAyaNa
  Console.print(converter.restore(stored))  // rāmāyaṇa

  _ = converter.convert("Rāma") catch missing {
    Console.print("{missing}")  // missing from the table: "R" (U+0052) at 0
    return
  }
}
```
Give a row to each capital that you need. Such a table has no all caps, whatever `all_caps` is. So
with Ж → Zh and У → U, ЖУ gives "ZhU", even if ж → zh is a row too. Separators, foreign passages and
signs' capitals work as they do for any table.

It's proved that such a table covers just the letters that have a row or are kept, and writes each
as its own row says, whatever is beside it.

## Foreign passages
A title may have something in it that shouldn't be converted, such as a Roman numeral. List those
characters, and the converter copies them between two brackets of your choice.
```stet
import scope/translit

fn main() {
  rows: List<(Char, Str)> = [('т', "t"), ('о', "o"), ('м', "m"), ('и', "i")]
  converter = translit.Table(rows, keep: " -").reversible().with_foreign("IVXo", '{', '}')

  stored = converter.convert("Том I-IV и X")
  Console.print(stored)  // Tom {I-IV} i {X}
  Console.print(converter.restore(stored))  // Том I-IV и X

  for passage in converter.passages("Тoм I") {  // The "o" is a Latin one.
    if passage.is_attached { Console.print("{passage.text} at {passage.position}") }  // o at 1
  }
}
```

A listed character is *foreign* unless the table covers it. A passage runs from one foreign character
to the last that it can reach, through any that the table keeps or replaces with themselves. The two
brackets may be the same character.

- **Typing mistakes are no longer refused.** A Latin "o" in Толстой isn't missing once it's foreign.
  To find it, look for passages that are *attached*, which have a letter just before or after them.
  That doesn't find a mistyped word of one letter, such as a Latin "c" in "Дама c собачкой", since
  it has no letter beside it and so isn't attached.
- **Once passages are stored, keep the same brackets, and don't take characters off the list.** A
  second call of `with_foreign` replaces the first one's list and brackets.

These things are proved about passages.
- `with_foreign` succeeds exactly when neither bracket is the separator, foreign or in a replacement,
  and the separator isn't foreign. A `Conflict` has a `character` that's at fault, and a `reason`
  that's true of it.
- The foreign characters are just those in your latest list that aren't covered. Signs aside, a
  source's missing characters are just those that are neither covered nor foreign. Listing passages
  fails on them as converting does.
- Where each passage begins and ends, and whether it's attached, follow the rules in NOTES.md. Every
  foreign character is in a listed passage, and the brackets hold exactly those passages, in order.
- Each stretch outside the passages is separated as if it stood alone, though a foreign neighbor
  still counts in choosing "Zh" or "ZH".
- `restore` also reads closed passages, which may hold foreign characters and any that the table
  replaces with themselves. One that's unclosed, or holds anything else, is `Unreadable` at its
  opening bracket, if a reading gets that far. `is_passage` is set just if an opening bracket is at
  the position.
- A text that converted or restored before your first `with_foreign` gives the same answer after it.
  That doesn't hold for a second call.

## Ь and Ъ in headings of capitals
A small letter is a *sign* if its replacement has no letter with case, and the table doesn't cover
its capital. If you ask, that capital is written just as the sign is, as the standards do.
```stet
import scope/translit

fn main() {
  rows: List<(Char, Str)> = [('о', "o"), ('б', "b"), ('ш', "sh"), ('ю', "yu"), ('ь', "ʹ")]
  converter = translit.Table(rows, keep: " ,").reversible().with_sign_capitals()

  stored = converter.convert("Обь, ОБЬ, ШЬЮ")
  Console.print(stored)  // Obʹ, OBʹ, SHʹYU
  Console.print(converter.restore(stored))  // Обь, ОБЬ, ШЬЮ

  _ = converter.convert("обЬ, ОБь") catch missing {
    // "ь" (U+044C) at 7 is a small sign among capitals; missing from the table: "Ь" (U+042C) at 2
    Console.print("{missing}")
    return
  }
}
```

A sign's capital is stored, and restored, where it's *among capitals*. That's where a capital comes
before it and no small letter comes next. You can ask for this and for foreign passages in either
order.

- **A small sign among capitals is refused,** since it would come back as a capital. That shuts out
  "ОБь", and also ordinary text such as the initial "Дь." or a lone "Въ". If you need those, give
  the capital a row of its own.
- **Restore a text as it was converted, asked or not.** Otherwise an "ОБь" that you stored before
  asking comes back as "ОБЬ", with no error, and a stored passage that holds Ь is refused.

These things are proved about signs.
- Which letters are signs, and when one is among capitals, follow the rules in NOTES.md.
- Among capitals, Ь is accepted and ь is missing, and elsewhere it's the other way round. When
  converting or listing passages, a missing character has `is_small_sign` set just if it's a small
  sign among capitals.
- A sign's capital is never foreign, and among capitals it's written with the sign's replacement.
  Other letters are spelled by the same rules as if you hadn't asked.
- `restore` gives the capital for just those signs that it reads among capitals.

## Speed
Converting and restoring take time in proportion to the text, and more if the replacements have many
lengths. A million letters have taken about 0.15 s with a Russian table, and 4 s with a table of
emoji names. With foreign characters, converting, restoring and listing have each taken up to about
0.1 s for a million characters, even where every other one is a passage. Asking for signs' capitals
has added about 0.02 s for a million characters, however long the runs of signs.

`Table`, `ambiguity()` and `reversible()` may each run the ambiguity test. For short codes its time
grows about in proportion to the rows, and the three calls have taken 0.3 to 0.6 s in all for 70,000.
It can be quadratic if the search has to follow sources of thousands of letters: a chain of 20,000
rows has taken 1 s. If the first clash that it finds is false, a second search follows, which has
taken up to 3 s more for 70,000 rows.

## If you used an earlier version
- **Add `..` to older patterns.** `MissingCharacter` has gained the field `is_small_sign`, and
  `Unreadable` has gained `is_passage`, so change `Unreadable { position }` to
  `Unreadable { position, .. }`. Both fields are false unless you set them, and count in `==`.
- **If your words of capitals were stored as "ZhUK" or "MUeLLER", pass `all_caps: false`.** Earlier
  versions wrote those for some tables that keep capitals or have them in replacements, such as
  ü → ue with A to Z kept. Such a table may now have all caps, and would restore a stored "MUELLER"
  as MÜLLER, with no error.
- **A table may have lost its all caps, though that's rare.** It has if its only real collisions
  needed a spelling like "DAR'Ya". To read its old text, add two rows that collide and whose
  characters you don't otherwise use, such as ① → # and ② → ##.

## Finding your way around the code
| Where | What's there |
|-|-|
| translit.stet | The public calls, each with its claims |
| proved.stet | The promises that take several calls, such as the round trip |
| src/ | The code that runs |
| src/definitions/ | The terms that claims are stated in. The three files named for rules restate NOTES.md, apart from the code |
| src/proofs/ | Lemmas, and the terms that only proofs and private helpers use |
| tests/ | The tests and slow models. They share helpers.tests and samples.tests |
