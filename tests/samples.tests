// Tables that several tests use.

// Russian, much as English newspapers write it, but with a different replacement for each letter.
pub const russian: List<(Char, Str)> = [
  ('а', "a"),
  ('б', "b"),
  ('в', "v"),
  ('г', "g"),
  ('д', "d"),
  ('е', "e"),
  ('ё', "yo"),
  ('ж', "zh"),
  ('з', "z"),
  ('и', "i"),
  ('й', "j"),
  ('к', "k"),
  ('л', "l"),
  ('м', "m"),
  ('н', "n"),
  ('о', "o"),
  ('п', "p"),
  ('р', "r"),
  ('с', "s"),
  ('т', "t"),
  ('у', "u"),
  ('ф', "f"),
  ('х', "h"),
  ('ц', "ts"),
  ('ч', "ch"),
  ('ш', "sh"),
  ('щ', "shch"),
  ('ъ', "`"),
  ('ы', "y"),
  ('ь', "'"),
  ('э', "è"),
  ('ю', "yu"),
  ('я', "ya"),
]
