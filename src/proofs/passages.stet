// Why each foreign character is in a passage, and how a passage's neighbors are counted.

part of passages

// Which passage has this foreign character, given that none before `first` does.
pub spec fn passage_with(
  foreign: Foreign,
  letters: [Char],
  spans: [Span],
  at: Int,
  first: Int,
) -> Int {
  decreases spans.size - first
  claim if are_passages(foreign, letters, spans)
      and 0 <= first <= spans.size
      and stretch_start(spans, first) <= at < letters.size
      and foreign.has(letters[at]) {
    0 <= result < spans.size and spans[result].start <= at < spans[result].end
  }

  span = spans.get(first) else return first
  if at < span.end { first } else { passage_with(foreign, letters, spans, at, first + 1) }
}

proof fn neighbors_around(letters: [Char], from: Int, to: Int) {
  require 0 <= from <= to <= letters.size
  claim neighbors_in(letters[..to]).size
    == neighbors_in(letters[..from]).size + letters[from..to].count(capitals.is_neighbor)
  claim neighbors_in(letters) == neighbors_in(letters[..to]) + neighbors_in(letters[to..])

  prove letters[..to] == letters[..from] + letters[from..to]
}
