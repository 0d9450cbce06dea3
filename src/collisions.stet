// Decides whether two sources are really written alike.
//
// The Sardinas-Patterson test lets a capital take either of its spellings anywhere, so a clash that
// it finds may be false. This search follows dangling suffixes in the same way, but keeps each
// source's Context beside them, and so takes only the spellings that would really be written. It
// also lets the sources begin alike, since a capital before them changes how they're spelled.

import ./alphabet { Alphabet }
import ./contexts { Context }
import ./pieces { Piece, Pieces }

pub data Collision { first: List<Char>, second: List<Char> }

// How the letters of two sources compare so far.
type Likeness = same | ahead_by(Char) | different

// Two sources, of which `ahead` is written as `behind` is, and then as the suffix.
type State { suffix: List<Char>, ahead: Context, behind: Context, likeness: Likeness }

// The source that was behind in the state at this position took this piece.
type Step { from: Size, piece: Piece }

// The states in the order that they were found, each but the first with the step that led to it.
type States = Map<State, Step?>

pub fn find(alphabet: Alphabet) -> Collision? {
  pieces = Pieces.of(alphabet)
  if pieces.all.first_where(piece => piece.spelling.is_empty()) is some(dropped) {
    return Collision { first: [dropped.letter], second: [] }
  }

  var found: States = Map(), at: Size = 0
  found[State.start()] = none
  while at < found.size {
    state = copy found.key_at(at)
    if state.is_collision() { return trace_back(found, at) }

    for piece in pieces.matching(state.suffix) {
      if state.behind.then(alphabet, piece).is_dead_end() { continue }
      next = state.then(alphabet, piece)
      if not found.has(next) { found[next] = Step { from: at, piece } }
    }

    at += 1
  }

  none
}

fn State.start() -> State {
  State { suffix: [], ahead: Context {}, behind: Context {}, likeness: :same }
}

// The sources differ, are written alike, and may both end here.
fn State.is_collision(self) -> Bool {
  @likeness is :different
    and @suffix.is_empty()
    and @ahead.allows(:neither)
    and @behind.allows(:neither)
}

fn State.is_overtaken_by(self, piece: Piece) -> Bool { piece.spelling.size > @suffix.size }

// Returns the state after the source that's behind takes a piece that matches the suffix.
fn State.then(self, alphabet: Alphabet, piece: Piece) -> State {
  moved = @behind.then(alphabet, piece)
  likeness = @likeness.then(piece.letter)
  if @is_overtaken_by(piece) {
    State { suffix: piece.spelling[@suffix.size..], ahead: moved, behind: @ahead, likeness }
  } else {
    State { suffix: @suffix[piece.spelling.size..], ahead: @ahead, behind: moved, likeness }
  }
}

fn Likeness.then(self, letter: Char) -> Likeness {
  match self {
    :same => :ahead_by(letter)
    :ahead_by(other) => if other == letter { :same } else { :different }
    :different => :different
  }
}

// Returns the sources that first led to the state at this position.
fn trace_back(found: States, end: Size) -> Collision {
  var ahead = List<Char>(), behind = List<Char>(), at = end
  while found.value_at(at) is some(step) {
    if found.key_at(step.from).is_overtaken_by(step.piece) { swap(edit ahead, edit behind) }
    behind.insert(0, step.piece.letter)
    at = step.from
  }

  Collision { first: behind, second: ahead }
}
