// How a readable text is put together and taken apart.

import ../codebook { Codebook }
import ../definitions/meaning { first_size, is_readable }

proof fn readable_join(book: Codebook, a: [Char], b: [Char]) {
  require is_readable(book, a), is_readable(book, b)
  decreases a.size
  claim is_readable(book, a + b)

  size = first_size(book, a)
  if size > 0 {
    readable_join(book, a[size..], b)
    prove (a + b)[..size] == a[..size] and (a + b)[size..] == a[size..] + b
  }
}

pub proof fn readable_push(book: Codebook, text: [Char], spelling: [Char]) {
  require is_readable(book, text), book.readings.has(spelling)
  claim is_readable(book, text + spelling)

  readable_join(book, text, spelling)
}

// Some reading of the text ends with a spelling of this size.
pub spec fn can_end(book: Codebook, text: [Char], size: Int) -> Bool {
  1 <= size <= text.size
    and book.readings.has(text[text.size - size..])
    and is_readable(book, text[..text.size - size])
}

// The size of the last spelling in some reading of the text.
spec fn last_size(book: Codebook, text: [Char]) -> Int {
  decreases text.size

  size = first_size(book, text)
  if size == 0 or size == text.size { size } else { last_size(book, text[size..]) }
}

proof fn readable_can_end(book: Codebook, text: [Char]) {
  require is_readable(book, text), text.size > 0
  decreases text.size
  claim can_end(book, text, last_size(book, text))

  size = first_size(book, text)
  if size < text.size { readable_can_end(book, text[size..]) }
}

pub proof fn readable_by_its_end(book: Codebook, text: [Char]) {
  require text.size > 0
  claim is_readable(book, text) == any size in book.sizes { can_end(book, text, size) }

  if is_readable(book, text) {
    readable_can_end(book, text)
  } else if book.sizes.first_where(size => can_end(book, text, size)) is some(size) {
    readable_push(book, text[..text.size - size], text[text.size - size..])
  }
}

pub proof fn readable_is_known(book: Codebook, text: [Char]) {
  decreases text.size
  claim if is_readable(book, text) {
    every character in text { book.has_character(character) }
  }

  size = first_size(book, text)
  if size > 0 { readable_is_known(book, text[size..]) }
}
