// Why the sources that the search finds collide, why the search ends, and why one that runs out of
// states shows that no two sources do.

part of collisions

spec fn drops_nothing(alphabet: Alphabet) -> Bool {
  every _, spelling in alphabet.spellings { spelling.size > 0 }
}

proof fn nothing_is_dropped(alphabet: Alphabet, pieces: Pieces) {
  require alphabet.has_pieces(pieces), every piece in pieces.all { piece.spelling.size > 0 }
  claim drops_nothing(alphabet)

  prove every letter, spelling in alphabet.spellings { pieces.all.has(Piece { letter, spelling }) }
}

spec fn is_ending(alphabet: Alphabet, suffix: [Char]) -> Bool {
  suffix.size == 0 or any piece: Piece {
    alphabet.spells(piece.letter, piece.spelling)
      and suffix.size <= piece.spelling.size
      and piece.spelling[piece.spelling.size - suffix.size..] == suffix
  }
}

// Until the sources differ, the suffix is all of the spelling of the letter that one is ahead by.
spec fn is_in_step(alphabet: Alphabet, state: State) -> Bool {
  match state.likeness {
    :same => state.suffix.size == 0
    :ahead_by(letter) => alphabet.spells(letter, state.suffix)
    :different => true
  }
}

spec fn is_possible(alphabet: Alphabet, state: State) -> Bool {
  is_in_step(alphabet, state) and is_ending(alphabet, state.suffix)
}

spec fn can_take(alphabet: Alphabet, state: State, piece: Piece) -> Bool {
  alphabet.spells(piece.letter, piece.spelling) and piece.matches(state.suffix)
}

proof fn stays_possible(alphabet: Alphabet, state: State, piece: Piece) {
  require drops_nothing(alphabet), is_possible(alphabet, state), can_take(alphabet, state, piece)
  claim is_possible(alphabet, state.then(alphabet, piece))
}

// Each state is the start, or comes from an earlier one by its step.
spec fn are_reached(alphabet: Alphabet, found: States) -> Bool {
  every i in 0..found.size {
    is_possible(alphabet, found.key_at(i)) and match found.value_at(i) {
      none => found.key_at(i) == start
      some(step) => step.from < i
        and can_take(alphabet, found.key_at(step.from), step.piece)
        and found.key_at(step.from).then(alphabet, step.piece) == found.key_at(i)
    }
  }
}

spec fn only_grew(before: States, after: States) -> Bool {
  before.size <= after.size
    and (every i in 0..before.size { after.key_at(i) == before.key_at(i) })
    and every state, _ in before { after.has(state) }
}

spec fn is_followed(alphabet: Alphabet, found: States, state: State) -> Bool {
  not state.is_collision() and every piece: Piece {
    if can_take(alphabet, state, piece) {
      state.behind.then(alphabet, piece).is_dead_end() or found.has(state.then(alphabet, piece))
    }
  }
}

spec fn will_differ(likeness: Likeness, ahead: [Char], behind: [Char]) -> Bool {
  match likeness {
    :same => ahead != behind
    :ahead_by(letter) => [letter] + ahead != behind
    :different => true
  }
}

// Two sources in this state collide if they end with these letters.
spec fn leads_to_collision(
  alphabet: Alphabet,
  state: State,
  ahead: [Char],
  behind: [Char],
) -> Bool {
  output = written_after(alphabet, state.ahead.follows_capital, ahead)
  will_differ(state.likeness, ahead, behind)
    and state.ahead.can_end(alphabet, ahead, output)
    and state.behind.can_end(alphabet, behind, state.suffix + output)
}

proof fn from_the_start(alphabet: Alphabet, ahead: [Char], behind: [Char]) {
  claim leads_to_collision(alphabet, start, ahead, behind) == collide(alphabet, behind, ahead)

  // At the start, the rest of each source is the whole of it.
  contexts.whole_is_written(alphabet, ahead)
  contexts.whole_is_written(alphabet, behind)
}

// A step neither makes up a collision nor loses one.
proof fn one_step(alphabet: Alphabet, state: State, piece: Piece, ahead: [Char], behind: [Char]) {
  require drops_nothing(alphabet), is_in_step(alphabet, state), can_take(alphabet, state, piece)

  spec moved = if state.is_overtaken_by(piece) { ahead } else { behind }
  spec other = if state.is_overtaken_by(piece) { behind } else { ahead }
  claim leads_to_collision(alphabet, state.then(alphabet, piece), ahead, behind)
    == (leads_to_collision(alphabet, state, other, [piece.letter] + moved)
      and piece.spelling == spelling_between(
        alphabet,
        state.behind.follows_capital,
        piece.letter,
        first_case(moved),
      ))

  next = state.then(alphabet, piece)
  output = written_after(alphabet, next.ahead.follows_capital, ahead)
  if state.is_overtaken_by(piece) {
    state.behind.can_end_after(alphabet, piece, ahead, output)
  } else {
    prove will_differ(next.likeness, ahead, behind)
      == will_differ(state.likeness, ahead, [piece.letter] + behind)
    prove state.suffix == piece.spelling + next.suffix
    state.behind.can_end_after(alphabet, piece, behind, next.suffix + output)
  }
}

proof fn never_collides(
  alphabet: Alphabet,
  found: States,
  state: State,
  ahead: [Char],
  behind: [Char],
) {
  require drops_nothing(alphabet), found.has(state)
  require every known, _ in found {
    is_in_step(alphabet, known) and is_followed(alphabet, found, known)
  }

  decreases ahead.size + behind.size
  claim not leads_to_collision(alphabet, state, ahead, behind)

  if leads_to_collision(alphabet, state, ahead, behind) {
    if behind.first() is some(letter) {
      rest = behind[1..]
      spelling = spelling_between(alphabet, state.behind.follows_capital, letter, first_case(rest))
      piece = Piece { letter, spelling }
      prove can_take(alphabet, state, piece)
      next = state.then(alphabet, piece)
      if state.is_overtaken_by(piece) {
        one_step(alphabet, state, piece, rest, ahead)
        never_collides(alphabet, found, next, rest, ahead)
      } else {
        one_step(alphabet, state, piece, ahead, rest)
        never_collides(alphabet, found, next, ahead, rest)
      }
    } else {
      // Both sources have ended, so they'd collide here.
      prove ahead.size == 0

      // But a state that's been followed is never a collision.
      prove state.is_collision()
    }
  }
}

proof fn closed_is_one_to_one(alphabet: Alphabet, found: States) {
  require drops_nothing(alphabet), are_reached(alphabet, found), found.has(start)
  require every i in 0..found.size { is_followed(alphabet, found, found.key_at(i)) }
  claim is_one_to_one(alphabet)

  prove every first: AnyText {
    every second: AnyText { not collide(alphabet, first.characters, second.characters) }
  } by {
    from_the_start(alphabet, second.characters, first.characters)
    never_collides(alphabet, found, start, second.characters, first.characters)
  }
}

spec fn pairs<A: Exact, B: Exact>(firsts: [A], seconds: [B]) -> [(A, B)] {
  claim every first in firsts {
    every second in seconds { result.has((first, second)) }
  }

  firsts.flat_map(first => seconds.map(second => (first, second)))
}

type Flags = ((Bool, Bool), (Bool, Bool))

spec fn flags_of(context: Context) -> Flags {
  (
    (context.follows_capital, context.allows_capital),
    (context.allows_small, context.allows_neither),
  )
}

spec fn all_contexts() -> [Flags] {
  pairs(pairs([false, true], [false, true]), pairs([false, true], [false, true]))
}

proof fn flags_are_listed(flags: Flags) {
  claim all_contexts().has(flags)

  // This step shortens the search for the proof, which each program that imports this repeats.
  prove pairs([false, true], [false, true]).has(flags.0)
    and pairs([false, true], [false, true]).has(flags.1)
}

spec fn all_endings(pieces: Pieces) -> [[Char]] {
  endings_of([]) + pieces.all.flat_map(piece => endings_of(piece.spelling))
}

spec fn all_likenesses(pieces: Pieces) -> [Likeness] {
  [Likeness.same, Likeness.different] + pieces.all.map(piece => Likeness.ahead_by(piece.letter))
}

spec fn parts_of(state: State) -> (([Char], Likeness), (Flags, Flags)) {
  ((state.suffix, state.likeness), (flags_of(state.ahead), flags_of(state.behind)))
}

spec fn all_states(pieces: Pieces) -> [(([Char], Likeness), (Flags, Flags))] {
  opaque

  pairs(pairs(all_endings(pieces), all_likenesses(pieces)), pairs(all_contexts(), all_contexts()))
}

proof fn state_is_listed(alphabet: Alphabet, pieces: Pieces, state: State) {
  require alphabet.has_pieces(pieces), is_possible(alphabet, state)
  claim all_states(pieces).has(parts_of(state))

  suffix = state.suffix
  prove every piece in pieces.all {
    if suffix.size <= piece.spelling.size
        and piece.spelling[piece.spelling.size - suffix.size..] == suffix {
      all_endings(pieces).has(suffix)
    }
  } by {
    prove endings_of(piece.spelling)[piece.spelling.size - suffix.size] == suffix
  }

  prove all_endings(pieces).has(suffix)
  if state.likeness is :ahead_by(letter) {
    prove pieces.all.has(Piece { letter, spelling: suffix })
  }

  prove pairs(all_endings(pieces), all_likenesses(pieces)).has(parts_of(state).0)
  flags_are_listed(flags_of(state.ahead))
  flags_are_listed(flags_of(state.behind))
  prove pairs(all_contexts(), all_contexts()).has(parts_of(state).1)
}

// There are only so many states, and each is found only once.
proof fn only_so_many(alphabet: Alphabet, pieces: Pieces, found: States) {
  require alphabet.has_pieces(pieces), are_reached(alphabet, found)
  claim found.size <= all_states(pieces).size

  prove every entry in found.entry_list() { all_states(pieces).has(parts_of(entry.key)) } by {
    state_is_listed(alphabet, pieces, entry.key)
  }

  pigeonhole(found.entry_list(), entry => parts_of(entry.key), all_states(pieces))
}
