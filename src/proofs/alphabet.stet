// Why the same spellings make the same alphabet, and why it writes what its rows say.

part of alphabet

spec fn has_small_row(rows: [(Char, Str)], capital: Char) -> Bool {
  any row in rows { is_capital_of(capital, row.0) }
}

pub proof fn only_one_order(a: Map<Char, List<Char>>, b: Map<Char, List<Char>>) {
  require is_in_order(a), is_in_order(b), every letter: Char { a.get(letter) == b.get(letter) }
  claim identical(a, b)

  maps_go_by_entries()
  same_members_sorted(a.entry_list(), b.entry_list(), (x, y) => rank(x.key) < rank(y.key))
}

pub proof fn Alphabet.writes_by_the_rows(self, rows: [(Char, Str)], keep: Str, letters: [Char]) {
  require @has_usual_spellings(rows, keep)
  require @has_all_caps_spellings(rows, keep) or @all_caps.is_empty()
  claim @written(letters) == replaced(rows, keep, not @all_caps.is_empty(), letters)

  prove @written_each(letters) == range_list(0, letters.size)
    .map(at => replacement_at(rows, keep, not @all_caps.is_empty(), letters, at))
}
