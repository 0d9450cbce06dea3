// The Sardinas-Patterson test, which decides whether any text can be read in two ways.
//
// Two readings of one text first differ where one takes a longer spelling than the other. The end
// of the longer one is a "dangling suffix", which the reading that's behind has to match with its
// next spelling. That leaves another dangling suffix, or else the two end together and the text is
// ambiguous. Every dangling suffix is the end of some spelling, so there are only so many to try.

import ./codebook { Clash, Codebook }

// The source `ahead` is spelled as `behind` is, and then as `suffix`.
type Dangling { ahead: List<Char>, behind: List<Char>, suffix: List<Char> }

// The dangling suffixes in the order that they were found, each with the first sources to leave it.
type Search { found: List<Dangling> = [], seen: Set<List<Char>> = Set() }

// The search is breadth first, so the two sources have as few letters between them as any pair.
pub fn find_clash(book: Codebook) -> Clash? {
  var search = Search {}
  for spelling, source in book.readings { search.start(book, spelling, source) }

  var next: Size = 0
  while next < search.found.size {
    dangling = search.found[next]
    if book.readings.get(dangling.suffix) is some(last) {
      return Clash { first: dangling.ahead, second: dangling.behind + last }
    }

    search.follow(book, dangling)
    next += 1
  }

  none
}

// Adds what's left of `spelling` after each shorter spelling that it begins with.
fn Search.start(edit self, book: Codebook, spelling: [Char], source: [Char]) {
  for size in book.sizes {
    if size < spelling.size and book.readings.get(spelling[..size]) is some(shorter) {
      @add(Dangling { ahead: source, behind: shorter, suffix: spelling[size..] })
    }
  }
}

// Adds what's left dangling after each spelling that the reading that's behind could take next.
fn Search.follow(edit self, book: Codebook, dangling: Dangling) {
  Dangling { ahead, behind, suffix } = dangling
  for spelling, source in book.readings {
    if extends(suffix, spelling) {
      @add(Dangling { ahead, behind: behind + source, suffix: suffix[spelling.size..] })
    } else if extends(spelling, suffix) {
      @add(Dangling { ahead: behind + source, behind: ahead, suffix: spelling[suffix.size..] })
    }
  }
}

fn Search.add(edit self, take dangling: Dangling) {
  if @seen.has(dangling.suffix) { return }
  @seen.add(dangling.suffix)
  @found.push(dangling)
}

fn extends(longer: [Char], shorter: [Char]) -> Bool {
  shorter.size < longer.size and longer[..shorter.size] == shorter
}
