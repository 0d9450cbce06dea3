// The Sardinas-Patterson test, which decides whether any text can be read in two ways.
//
// Two readings of one text first differ where one takes a longer spelling than the other. The end
// of the longer one is a "dangling suffix", which the reading that's behind has to match with its
// next spelling. That leaves another dangling suffix, or else the two end together and the text is
// ambiguous. Every dangling suffix is the end of some spelling, so there are only so many to try.

import ./clashes { Clash, Source }
import ./codebook { Codebook }
import ./definitions/meaning {
  AnyText, can_start, first_size, has_one_start, is_read_both_ways, is_readable, is_unambiguous,
  reads_each,
}
import ./matcher { Matcher, are_matches }
import ./proofs/endings { endings_of }

part proofs/sardinas_patterson

// `ahead` is spelled as `behind` is, and then as a dangling suffix.
type Sources { ahead: Source, behind: Source }

// The dangling suffixes in the order that they were found, each with the first sources to leave it.
type Suffixes = Map<List<Char>, Sources>

// The search is breadth first, so the two sources have as few letters between them as any pair.
pub fn find_clash(book: Codebook) -> Clash? {
  proved require book.is_of_letters()
  claim if result is none { is_unambiguous(book) }
  claim if result is some(clash) { is_read_both_ways(book, clash) }

  var found = first_suffixes(book), next: Size = 0, matcher = Matcher(book)
  while next < found.size {
    invariant every i in 0..next { is_followed(book, found, found.key_at(i)) }
    decreases all_endings(book).size - next

    proof only_so_many(book, found)
    suffix = copy found.key_at(next)
    sources = copy found.value_at(next)
    if book.readings.get(suffix) is some(last) {
      return Clash { first: sources.ahead, second: sources.behind.then(last, suffix) }
    }

    follow(edit found, book, suffix, sources, matcher.find_matches(suffix))
    next += 1
  }

  proof closed_is_unambiguous(book, found)
  none
}

// Returns what's left of each spelling after each shorter one that it begins with.
fn first_suffixes(book: Codebook) -> Suffixes {
  proved require book.is_of_letters()
  claim are_dangling(book, result)
  claim every spelling, _ in book.readings { is_started(book, result, spelling) }

  var found: Suffixes = Map()
  for spelling, source in book.readings {
    invariant every done, _ in book.readings { _rest.has(done) or is_started(book, found, done) }
    invariant are_dangling(book, found)

    start(edit found, book, spelling, source)
  }

  found
}

fn start(edit found: Suffixes, book: Codebook, spelling: [Char], source: [Char]) {
  proved require book.is_of_letters() and book.readings.get(spelling) == source
  proved require are_dangling(book, found)
  claim are_dangling(book, found)
  claim only_grew(old found, found) and is_started(book, found, spelling)

  for tried, size in book.sizes {
    invariant are_dangling(book, found)
    invariant every done in book.sizes[..tried] {
      if done < spelling.size and book.readings.has(spelling[..done]) {
        found.has(spelling[done..])
      }
    }

    if size < spelling.size and book.readings.get(spelling[..size]) is some(shorter) {
      sources = Sources {
        ahead: Source(source, spelling),
        behind: Source(shorter, spelling[..size]),
      }

      prove leaves(book, sources, spelling[size..])
      add(edit found, spelling[size..], sources)
    }
  }
}

// Adds what's left dangling after each spelling that the reading that's behind could take next.
// `matches` has the positions of those spellings in the book.
fn follow(edit found: Suffixes, book: Codebook, suffix: [Char], sources: Sources, matches: [Int]) {
  proved require are_matches(book, suffix, matches)
  proved require book.is_of_letters() and leaves(book, sources, suffix) and is_ending(book, suffix)
  proved require are_dangling(book, found)
  claim are_dangling(book, found)
  claim only_grew(old found, found)
  claim every spelling, _ in book.readings { has_leftover(found, suffix, spelling) }

  Sources { ahead, behind } = sources
  for tried, at in matches {
    invariant are_dangling(book, found)
    invariant every done in matches[..tried] {
      has_leftover(found, suffix, book.readings.key_at(done))
    }

    spelling = book.readings.key_at(at)
    moved = behind.then(book.readings.value_at(at), spelling)
    if spelling.size < suffix.size {
      next = Sources { ahead, behind: moved }
      prove leaves(book, next, suffix[spelling.size..])
      add(edit found, suffix[spelling.size..], next)
    } else {
      next = Sources { ahead: moved, behind: ahead }
      prove leaves(book, next, spelling[suffix.size..])
      add(edit found, spelling[suffix.size..], next)
    }
  }
}

fn add(edit found: Suffixes, suffix: [Char], take sources: Sources) {
  claim only_grew(old found, found) and found.has(suffix)

  if not found.has(suffix) { found[suffix] = sources }
}
