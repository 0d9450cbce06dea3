// Why a clash that the search finds is one, why the search ends, and why one that runs out of
// dangling suffixes shows that no text has two readings.

part of sardinas_patterson

// The sources begin with different letters, and the one that's ahead is so by this suffix.
spec fn leaves(book: Codebook, sources: Sources, suffix: [Char]) -> Bool {
  Sources { ahead, behind } = sources
  ahead.letters.size > 0
    and behind.letters.size > 0
    and ahead.letters[0] != behind.letters[0]
    and reads_each(book, ahead.spellings, ahead.letters)
    and reads_each(book, behind.spellings, behind.letters)
    and ahead.output() == behind.output() + suffix
}

spec fn are_dangling(book: Codebook, found: Suffixes) -> Bool {
  every suffix, sources in found { leaves(book, sources, suffix) and is_ending(book, suffix) }
}

spec fn is_ending(book: Codebook, suffix: [Char]) -> Bool {
  any spelling, _ in book.readings {
    suffix.size <= spelling.size and spelling[spelling.size - suffix.size..] == suffix
  }
}

spec fn all_endings(book: Codebook) -> [[Char]] {
  book.readings.entry_list().flat_map(entry => endings_of(entry.key))
}

proof fn ending_is_listed(book: Codebook, suffix: [Char]) {
  require is_ending(book, suffix)
  claim all_endings(book).has(suffix)

  prove every entry in book.readings.entry_list() {
    if suffix.size <= entry.key.size and entry.key[entry.key.size - suffix.size..] == suffix {
      all_endings(book).has(suffix)
    }
  } by {
    prove endings_of(entry.key)[entry.key.size - suffix.size] == suffix
  }
}

// Each suffix is the end of a spelling, and is found only once.
proof fn only_so_many(book: Codebook, found: Suffixes) {
  require are_dangling(book, found)
  claim found.size <= all_endings(book).size

  prove every entry in found.entry_list() { all_endings(book).has(entry.key) } by {
    ending_is_listed(book, entry.key)
  }

  pigeonhole(found.entry_list(), entry => entry.key, all_endings(book))
}

spec fn only_grew(before: Suffixes, after: Suffixes) -> Bool {
  before.size <= after.size
    and (every i in 0..before.size { after.key_at(i) == before.key_at(i) })
    and every suffix, _ in before { after.has(suffix) }
}

spec fn is_started(book: Codebook, found: Suffixes, spelling: [Char]) -> Bool {
  every size in 1..spelling.size {
    if book.readings.has(spelling[..size]) { found.has(spelling[size..]) }
  }
}

// If one of the two begins with the other, what's left over has been found.
spec fn has_leftover(found: Suffixes, suffix: [Char], spelling: [Char]) -> Bool {
  if spelling.size < suffix.size {
    suffix[..spelling.size] != spelling or found.has(suffix[spelling.size..])
  } else if suffix.size < spelling.size {
    spelling[..suffix.size] != suffix or found.has(spelling[suffix.size..])
  } else {
    true
  }
}

spec fn is_followed(book: Codebook, found: Suffixes, suffix: [Char]) -> Bool {
  not book.readings.has(suffix)
    and every spelling, _ in book.readings { has_leftover(found, suffix, spelling) }
}

// A reading that's behind by a suffix that was found never catches up.
proof fn never_catches_up(book: Codebook, found: Suffixes, text: [Char], lead: Int) {
  require every suffix, _ in found { is_followed(book, found, suffix) }
  require 0 < lead <= text.size and found.has(text[..lead]) and is_readable(book, text[lead..])
  decreases text.size
  claim not is_readable(book, text)

  size = first_size(book, text)
  if size > 0 {
    if size < lead {
      never_catches_up(book, found, text[size..], lead - size)
    } else if lead < size {
      never_catches_up(book, found, text[lead..], size - lead)
    }
  }
}

proof fn shorter_start_is_stuck(book: Codebook, found: Suffixes, text: [Char], size: Int) {
  require every spelling, _ in book.readings { is_started(book, found, spelling) }
  require every suffix, _ in found { is_followed(book, found, suffix) }
  require 1 <= size < first_size(book, text)
  claim not can_start(book, text, size)

  longest = first_size(book, text)
  if book.readings.has(text[..size]) { never_catches_up(book, found, text[size..], longest - size) }
}

proof fn closed_is_unambiguous(book: Codebook, found: Suffixes) {
  require every spelling, _ in book.readings { is_started(book, found, spelling) }
  require every suffix, _ in found { is_followed(book, found, suffix) }
  claim is_unambiguous(book)

  prove every text: AnyText { has_one_start(book, text.characters) } by {
    prove every size in 1..first_size(book, text.characters) {
      not can_start(book, text.characters, size)
    } by {
      shorter_start_is_stuck(book, found, text.characters, size)
    }
  }
}
