// Decides whether two sources are really written alike.
//
// The Sardinas-Patterson test lets a capital take either of its spellings anywhere, so a clash that
// it finds may be false. This search follows dangling suffixes in the same way, but keeps each
// source's Context beside them, and so takes only the spellings that would really be written. It
// also lets the sources begin alike, since a capital before them changes how they're spelled.

import ./alphabet { Alphabet }
import ./contexts { Context, first_case, spelling_between, written_after }
import ./definitions/meaning { AnyText, collide, is_one_to_one }
import ./pieces { Piece, Pieces }
import ./proofs/endings { endings_of }

part proofs/collisions

pub data Collision { first: List<Char>, second: List<Char> }

// How the letters of two sources compare so far.
type Likeness = same | ahead_by(Char) | different

// Two sources, of which `ahead` is written as `behind` is, and then as the suffix.
type State { suffix: List<Char>, ahead: Context, behind: Context, likeness: Likeness }

// The source that was behind in the state at this position took this piece.
type Step { from: Size, piece: Piece }

// The states in the order that they were found, each but the first with the step that led to it.
type States = Map<State, Step?>

const start = State { suffix: [], ahead: Context {}, behind: Context {}, likeness: :same }

pub fn find(alphabet: Alphabet) -> Collision? {
  claim if result is some(found) { collide(alphabet, found.first, found.second) }
  claim if result is none { is_one_to_one(alphabet) }

  pieces = alphabet.pieces()
  if pieces.all.first_where(piece => piece.spelling.is_empty()) is some(dropped) {
    return Collision { first: [dropped.letter], second: [] }
  }

  proof nothing_is_dropped(alphabet, pieces)
  var found: States = Map(), at: Size = 0
  found[start] = none
  while at < found.size {
    // Each state can be traced back to the start, and none that's done leads anywhere new.
    invariant are_reached(alphabet, found) and found.has(start) and at <= found.size
    invariant every i in 0..at { is_followed(alphabet, found, found.key_at(i)) }
    decreases all_states(pieces).size - at

    proof only_so_many(alphabet, pieces, found)
    if found.key_at(at).is_collision() { return trace_back(alphabet, found, at) }
    follow(edit found, alphabet, pieces, at)
    at += 1
  }

  proof closed_is_one_to_one(alphabet, found)
  none
}

// Adds the state after each piece that the source that's behind could take next.
fn follow(edit found: States, alphabet: Alphabet, pieces: Pieces, from: Size) {
  proved require alphabet.has_pieces(pieces)
    and drops_nothing(alphabet)
    and are_reached(alphabet, found)
  proved require from < found.size and not found.key_at(from).is_collision()
  claim are_reached(alphabet, found) and only_grew(old found, found)
  claim is_followed(alphabet, found, (old found).key_at(from))

  state = copy found.key_at(from)
  matching = pieces.matching(state.suffix)
  for tried, piece in matching {
    invariant are_reached(alphabet, found) and only_grew(old found, found)
    invariant every done in matching[..tried] {
      state.behind.then(alphabet, done).is_dead_end() or found.has(state.then(alphabet, done))
    }

    if state.behind.then(alphabet, piece).is_dead_end() { continue }
    next = state.then(alphabet, piece)
    proof stays_possible(alphabet, state, piece)
    if not found.has(next) { found[next] = Step { from, piece } }
  }
}

// The sources differ, are written alike, and may both end here.
fn State.is_collision(self) -> Bool {
  @likeness is :different
    and @suffix.is_empty()
    and @ahead.allows(:neither)
    and @behind.allows(:neither)
}

fn State.is_overtaken_by(self, piece: Piece) -> Bool { piece.spelling.size > @suffix.size }

// Returns the state after the source that's behind takes a piece that matches the suffix.
fn State.then(self, alphabet: Alphabet, piece: Piece) -> State {
  moved = @behind.then(alphabet, piece)
  likeness = @likeness.then(piece.letter)
  if @is_overtaken_by(piece) {
    State { suffix: piece.spelling[@suffix.size..], ahead: moved, behind: @ahead, likeness }
  } else {
    State { suffix: @suffix[piece.spelling.size..], ahead: @ahead, behind: moved, likeness }
  }
}

fn Likeness.then(self, letter: Char) -> Likeness {
  match self {
    :same => :ahead_by(letter)
    :ahead_by(other) => if other == letter { :same } else { :different }
    :different => :different
  }
}

// Returns the sources that first led to the state at this position.
fn trace_back(alphabet: Alphabet, found: States, end: Size) -> Collision {
  proved require drops_nothing(alphabet) and are_reached(alphabet, found)
  proved require end < found.size and found.key_at(end).is_collision()
  claim collide(alphabet, result.first, result.second)

  var ahead = List<Char>(), behind = List<Char>(), at = end
  while found.value_at(at) is some(step) {
    invariant at < found.size and leads_to_collision(alphabet, found.key_at(at), ahead, behind)
    decreases at

    proof one_step(alphabet, found.key_at(step.from), step.piece, ahead, behind)
    if found.key_at(step.from).is_overtaken_by(step.piece) { swap(edit ahead, edit behind) }
    behind.insert(0, step.piece.letter)
    at = step.from
  }

  proof from_the_start(alphabet, ahead, behind)
  Collision { first: behind, second: ahead }
}
