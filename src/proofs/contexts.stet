// Why following contexts a piece at a time spells a source as it's really written.

part of contexts

// The case of the first of these letters that isn't passed over.
pub spec fn first_case(letters: [Char]) -> Case {
  first = letters.first() else return :neither
  if is_neighbor(first) { case_of(first) } else { first_case(letters[1..]) }
}

spec fn ends_in_capital(letters: [Char]) -> Bool {
  last = letters.last() else return false
  if is_neighbor(last) {
    case_of(last) is :capital
  } else {
    ends_in_capital(letters[..letters.size - 1])
  }
}

pub spec fn spelling_between(
  alphabet: Alphabet,
  follows_capital: Bool,
  letter: Char,
  next: Case,
) -> [Char] {
  if alphabet.all_caps.has(letter) and calls_for_all_caps(follows_capital, next) {
    return alphabet.all_caps[letter]
  }

  if alphabet.spellings.has(letter) { alphabet.spellings[letter] } else { [] }
}

// How the rest of a source is written.
pub spec fn written_after(alphabet: Alphabet, follows_capital: Bool, rest: [Char]) -> [Char] {
  first = rest.first() else return []
  is_capital = if is_neighbor(first) { case_of(first) is :capital } else { follows_capital }
  spelling_between(alphabet, follows_capital, first, first_case(rest[1..]))
    + written_after(alphabet, is_capital, rest[1..])
}

// A source in this context may end with these letters, which are then written as `output`.
pub spec fn Context.can_end(self, alphabet: Alphabet, rest: [Char], output: [Char]) -> Bool {
  @allows(first_case(rest))
    and written_after(alphabet, @follows_capital, rest) == output
    and every letter in rest { alphabet.covers(letter) }
}

pub proof fn Context.can_end_after(
  self,
  alphabet: Alphabet,
  piece: Piece,
  rest: [Char],
  output: [Char],
) {
  require alphabet.spells(piece.letter, piece.spelling)
  claim @then(alphabet, piece).can_end(alphabet, rest, output)
    == @can_end(alphabet, [piece.letter] + rest, piece.spelling + output)
}

proof fn first_case_is_of_neighbors(letters: [Char]) {
  claim first_case(letters)
    == if neighbors_in(letters).size > 0 { case_of(neighbors_in(letters)[0]) } else { :neither }

  if letters.size > 0 { first_case_is_of_neighbors(letters[1..]) }
}

proof fn last_case_is_of_neighbors(letters: [Char]) {
  claim ends_in_capital(letters)
    == (neighbors_in(letters).last() is some(last) and case_of(last) is :capital)

  if letters.size > 0 { last_case_is_of_neighbors(letters[..letters.size - 1]) }
}

proof fn spelled_between(alphabet: Alphabet, letters: [Char], at: Int) {
  require 0 <= at < letters.size
  claim alphabet.written_at(letters, at) == spelling_between(
    alphabet,
    ends_in_capital(letters[..at]),
    letters[at],
    first_case(letters[at + 1..]),
  )

  first_case_is_of_neighbors(letters[at + 1..])
  last_case_is_of_neighbors(letters[..at])
}

proof fn rest_is_written(alphabet: Alphabet, letters: [Char], at: Int) {
  require 0 <= at <= letters.size
  decreases letters.size - at
  claim alphabet.written_each(letters)[at..].flat_map(spelling => spelling)
    == written_after(alphabet, ends_in_capital(letters[..at]), letters[at..])

  if at < letters.size {
    rest_is_written(alphabet, letters, at + 1)
    spelled_between(alphabet, letters, at)
    spellings = alphabet.written_each(letters)
    prove spellings[at..] == [alphabet.written_at(letters, at)] + spellings[at + 1..]
  }
}

pub proof fn whole_is_written(alphabet: Alphabet, letters: [Char]) {
  claim alphabet.written(letters) == written_after(alphabet, false, letters)

  rest_is_written(alphabet, letters, 0)
}
