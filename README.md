# translit

A Stet package that converts between alphabets by your table, and back again. It checks whether the
table's output can be read back, shows two sources that collide if it can't, and puts a separator
between letters that would run together.

Add it with `stet add DIR scope/translit`, and run the demo with `stet run demo/main.stet`.

```stet
import scope/translit

fn main() {
  rows: List<(Char, Str)> = [('с', "s"), ('х', "h"), ('ш', "sh"), ('о', "o"), ('д', "d"), ('у', "u")]
  table = translit.Table(rows, keep: " ,")

  if table.ambiguity() is some(ambiguity) {
    Console.print("{ambiguity}")  // "ш" and "сх" both give "sh"
  }

  converter = table.reversible(separator: '·')
  stored = converter.convert("Сход, ДУШ")
  Console.print(stored)  // S·hod, DUSH
  Console.print(converter.restore(stored))  // Сход, ДУШ

  _ = converter.convert("Дом") catch missing {
    Console.print("{missing}")  // missing from the table: "м" (U+043C) at 2
    return
  }
}
```

| Call | What it does | It fails with |
|-|-|-|
| `Table(rows, keep)` | Makes a table. Each character of `keep`, if you give it, stands for itself | `RepeatedLetter` |
| `table.ambiguity()` | Returns two sources with the same output, or none, by the Sardinas-Patterson test | |
| `table.convert_one_way(text)` | Converts with no separators, even by a table that can't be reversed | `Missing` |
| `table.reversible()` | Returns a converter, if the table has no ambiguity | `Ambiguity` |
| `table.reversible(separator)` | Returns a converter, if no replacement is empty, shared by two letters, or has the separator in it | `Ambiguity`, `SeparatorInUse` |
| `converter.convert(text)` | Converts a text so that it can be restored | `Missing` |
| `converter.restore(text)` | Gives back the original | `Missing`, `Unreadable` |

- **Missing characters.** `Missing.characters` lists all of them with their positions, which count
  characters (not bytes) from 0. Spaces, digits and punctuation need a row or a place in `keep`.
- **Capitals.** The row ж → zh also gives Жук → Zhuk and ЖУК → ZHUK. A capital's own row wins. If a
  replacement can't show a capital, as with ь → ', that capital is missing until you give it a row.
- **Separators.** One goes between two letters if some other reading of the text would run across
  them. A long replacement is always read whole, so "sh" is ш and "s·h" is сх.

## What's proved
- **The round trip.** For every table that's accepted as reversible, with or without a separator,
  `convert` succeeds on any covered text, and `restore` then gives the original (proved.stet).
- **Missing characters.** Converting fails exactly when the text has a character that isn't covered,
  and the failure lists each such character once, in order, with its position. Which characters
  your rows cover, and which ones `restore` counts as known, is only tested.
- **Separators.** The function that adds them puts one between two letters exactly where some
  reading of the unseparated text has a replacement lying across the boundary.
- No index, lookup or sum in the package's own code can fail.

## What's checked on every call
Before an ambiguity is reported, its two sources are converted and compared, so one that's false is
never shown. It would be a panic, and tests on generated tables have found none.

## What's only tested
- That each letter gets the replacement in its row, and how capitals are written.
- That `ambiguity()` is none for just the tables that `reversible()` accepts.
- Which tables are refused with `RepeatedLetter` or `SeparatorInUse`, the position in `Unreadable`,
  and that every call comes to an end.

Converting and restoring take time in proportion to the text. The ambiguity test can be quadratic in
the table, and has taken about a second for 20,000 rows.
