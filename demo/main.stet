// Stores a few Russian names in Latin letters, and gets the originals back.

import translit

const russian: List<(Char, Str)> = [
  ('а', "a"),
  ('б', "b"),
  ('в', "v"),
  ('г', "g"),
  ('д', "d"),
  ('е', "e"),
  ('ё', "yo"),
  ('ж', "zh"),
  ('з', "z"),
  ('и', "i"),
  ('й', "j"),
  ('к', "k"),
  ('л', "l"),
  ('м', "m"),
  ('н', "n"),
  ('о', "o"),
  ('п', "p"),
  ('р', "r"),
  ('с', "s"),
  ('т', "t"),
  ('у', "u"),
  ('ф', "f"),
  ('х', "h"),
  ('ц', "ts"),
  ('ч', "ch"),
  ('ш', "sh"),
  ('щ', "shch"),
  ('ъ', "`"),
  ('ы', "y"),
  ('ь', "'"),
  ('э', "è"),
  ('ю', "yu"),
  ('я', "ya"),
]

fn main() {
  table = translit.Table(russian, keep: " ,.-")
  if table.ambiguity() is some(ambiguity) { Console.print("Without a separator, {ambiguity}.") }

  converter = table.reversible(separator: '·')
  for name in ["Щедрин, Родион", "ЧЕХОВ А. П.", "Вятский", "Сходня", "Їжакевич, Іван"] {
    stored = converter.convert(name) catch missing {
      Console.print("{name} can't be stored: {missing}")
      continue
    }

    Console.print("{name} -> {stored} -> {converter.restore(stored)}")
  }

  with_numerals = converter.with_foreign("IVXLCDM", '{', '}')
  title = with_numerals.convert("Россия в XIX-XX веках")
  Console.print("{title} -> {with_numerals.restore(title)}")

  with_signs = converter.with_sign_capitals()
  heading = with_signs.convert("ГОРЬКИЙ, Максим")
  Console.print("{heading} -> {with_signs.restore(heading)}")
}
