// What claims can say of foreign characters and their brackets.

part of foreign

pub spec fn Foreign.goes_with(self, alphabet: Alphabet) -> Bool {
  (every c: Char { @is_plain(c) == (alphabet.spellings.get(c) == [c]) })
    and every c: Char { not (@has(c) and alphabet.covers(c)) }
}

// Neither a stretch nor a passage can have a bracket in it.
pub spec fn Foreign.has_clear_brackets(self, book: Codebook) -> Bool {
  not (book.has_character(@opening) or @can_copy(@opening))
    and not (book.has_character(@closing) or @can_copy(@closing))
}
