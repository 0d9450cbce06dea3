// The Sardinas-Patterson test, which decides whether any text can be read in two ways.
//
// Two readings of one text first differ where one takes a longer spelling than the other. The end
// of the longer one is a "dangling suffix", which the reading that's behind has to match with its
// next spelling. That leaves another dangling suffix, or else the two end together and the text is
// ambiguous. Every dangling suffix is the end of some spelling, so there are only so many to try.

import ./codebook { Clash, Codebook }
import ./meaning { AnyText, can_start, first_size, has_one_start, is_readable, is_unambiguous }

part proofs/sardinas_patterson

// `ahead` is spelled as `behind` is, and then as a dangling suffix.
type Sources { ahead: List<Char>, behind: List<Char> }

// The dangling suffixes in the order that they were found, each with the first sources to leave it.
type Suffixes = Map<List<Char>, Sources>

// The search is breadth first, so the two sources have as few letters between them as any pair.
pub fn find_clash(book: Codebook) -> Clash? {
  claim if result is none { is_unambiguous(book) }

  var found = first_suffixes(book), next: Size = 0
  while next < found.size {
    invariant every i in 0..next { is_followed(book, found, found.key_at(i)) }

    suffix = copy found.key_at(next)
    sources = copy found.value_at(next)
    if book.readings.get(suffix) is some(last) {
      return Clash { first: sources.ahead, second: sources.behind + last }
    }

    follow(edit found, book, suffix, sources)
    next += 1
  }

  proof closed_is_unambiguous(book, found)
  none
}

// Returns what's left of each spelling after each shorter one that it begins with.
fn first_suffixes(book: Codebook) -> Suffixes {
  claim every spelling, _ in book.readings { is_started(book, result, spelling) }

  var found: Suffixes = Map()
  for spelling, source in book.readings {
    invariant every done, _ in book.readings { _rest.has(done) or is_started(book, found, done) }

    start(edit found, book, spelling, source)
  }

  found
}

fn start(edit found: Suffixes, book: Codebook, spelling: [Char], source: [Char]) {
  claim only_grew(old found, found) and is_started(book, found, spelling)

  for tried, size in book.sizes {
    invariant every done in book.sizes[..tried] {
      if done < spelling.size and book.readings.has(spelling[..done]) {
        found.has(spelling[done..])
      }
    }

    if size < spelling.size and book.readings.get(spelling[..size]) is some(shorter) {
      add(edit found, spelling[size..], Sources { ahead: source, behind: shorter })
    }
  }
}

// Adds what's left dangling after each spelling that the reading that's behind could take next.
fn follow(edit found: Suffixes, book: Codebook, suffix: [Char], sources: Sources) {
  claim only_grew(old found, found)
  claim every spelling, _ in book.readings { has_leftover(found, suffix, spelling) }

  Sources { ahead, behind } = sources
  for spelling, source in book.readings {
    if extends(suffix, spelling) {
      add(edit found, suffix[spelling.size..], Sources { ahead, behind: behind + source })
    } else if extends(spelling, suffix) {
      add(edit found, spelling[suffix.size..], Sources { ahead: behind + source, behind: ahead })
    }
  }
}

fn add(edit found: Suffixes, suffix: [Char], take sources: Sources) {
  claim only_grew(old found, found) and found.has(suffix)

  if not found.has(suffix) { found[suffix] = sources }
}

fn extends(longer: [Char], shorter: [Char]) -> Bool {
  shorter.size < longer.size and longer[..shorter.size] == shorter
}
