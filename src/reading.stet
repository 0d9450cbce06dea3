// Reads converted text back.
//
// A spelling that matches may still be a dead end. With "0", "01" and "11", the text "011" begins
// with "0" and not with "01". So the reader first works backward to find where a reading can go on.

import ./codebook { Codebook }
import ./definitions/meaning { can_start, first_size, is_readable, reads_up_to, source_of }
import ./problems { Unreadable }
import ./proofs/readable

// Where there's a choice, this takes the longest spelling that leaves the rest readable.
pub fn read_back(book: Codebook, text: [Char]) -> List<Char> fails Unreadable {
  claim succeeds == is_readable(book, text)
  claim if succeeds { result == source_of(book, text) }
  claim if fails unreadable {
    reads_up_to(book, text, unreadable.position) and not unreadable.is_passage
  }

  sizes = first_sizes(book, text)
  if not can_go_on(sizes, 0) { fail Unreadable { position: furthest_reading(book, text) } }

  var source = List<Char>(), at: Size = 0
  while at < text.size {
    invariant at <= text.size and is_readable(book, text[at..])
    invariant source + source_of(book, text[at..]) == source_of(book, text)

    prove sizes[at] == first_size(book, text[at..])
    prove text[at..][..sizes[at]] == text[at..at + sizes[at]]
    prove text[at..][sizes[at]..] == text[at + sizes[at]..]
    source.extend(book.readings[text[at..at + sizes[at]]])
    at += sizes[at]
  }

  source
}

// For each position, returns the size of the longest spelling there that leaves the rest of the
// text readable, or 0 if there isn't one.
pub fn first_sizes(book: Codebook, text: [Char]) -> List<Size> {
  claim result.size == text.size
  claim every at in 0..text.size { result[at] == first_size(book, text[at..]) }

  var sizes = List.filled(text.size, Size(0))
  for at in reverse 0..text.size {
    invariant every later in at..text.size { sizes[later] == first_size(book, text[later..]) }

    var longest: Size = 0
    for tried, size in book.sizes {
      invariant longest == 0 or can_start(book, text[at..], longest)
      invariant every i in 0..tried {
        if can_start(book, text[at..], book.sizes[i]) { book.sizes[i] <= longest }
      }

      if size > longest and book.has_spelling(text, at, size) and can_go_on(sizes, at + size) {
        longest = size
      }
    }

    prove longest == first_size(book, text[at..])
    sizes[at] = longest
  }

  sizes
}

fn can_go_on(first_sizes: [Size], at: Size) -> Bool {
  require at <= first_sizes.size

  at == first_sizes.size or first_sizes[at] > 0
}

// For each position, and for the end, returns whether the text before it is readable.
pub fn readable_prefixes(book: Codebook, text: [Char]) -> List<Bool> {
  claim result.size == text.size + 1
  claim every end in 0..=text.size { result[end] == is_readable(book, text[..end]) }

  var is_reached: List<Bool> = [true]
  for end in 1..text.size + 1 {
    invariant is_reached.size == end

    ends_here = book.sizes.any(size => {
      0 < size <= end and is_reached[end - size] and book.has_spelling(text, end - size, size)
    })

    proof readable.readable_by_its_end(book, text[..end])
    is_reached.push(ends_here)
  }

  is_reached
}

fn furthest_reading(book: Codebook, text: [Char]) -> Size {
  claim reads_up_to(book, text, result)

  readable_prefixes(book, text).find_last_where(is_reached => is_reached)
    else panic("the empty text is readable")
}
