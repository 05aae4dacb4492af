// Works out the values of a game's pieces, and remembers them.

import ./values { Value, smallest_missing }

// Solves one game. Keep it between questions, since it remembers every value that it has found.
pub type Solver<Piece: Key + Copy + Owned> {
  moves_of: fn(Piece) -> List<List<Piece>>,
  known: Map<Piece, Value>,
}

// The first player is the one whose turn it is.
pub type Player = first | second

// A move in a position, which is a list of pieces.
pub data Move<Piece: Copy> {
  // The index of the piece to play in.
  at: Size,
  // The index of the move among those that the game lists for that piece.
  choice: Size,
  // The pieces that take its place.
  leaves: List<Piece>,
}

// The position after the move. Pass the position that the move was found for.
pub fn Move.applied_to(self, pieces: [Piece]) -> List<Piece> {
  require @at < pieces.size

  pieces[..@at] + @leaves + pieces[@at + 1..]
}

// Play could go on forever. Each piece of the cycle has a move that leaves the next one, and the
// last has a move that leaves the first.
pub data Repeats<Piece> { cycle: List<Piece> }

Repeats<Piece> is Shown {
  fn text(self) -> Text {
    "the game can repeat: a piece comes back after {@cycle.size.with_noun("move", "moves")}"
  }
}

// `moves_of` lists a piece's moves, each as the pieces that it leaves behind. It's a named
// function, or one with some of its arguments given, as in `take_up_to(_, 3)`.
pub fn Solver.new(take moves_of: fn(Piece) -> List<List<Piece>>) -> Solver<Piece> {
  Solver { moves_of, known: Map() }
}

// A piece's Sprague-Grundy number: the smallest combined value that none of its moves leaves.
pub fn Solver.value(edit self, piece: Piece) -> Value fails Repeats<Piece> {
  if not @known.has(piece) { @explore(piece) }
  @known[piece]
}

// The value of a whole position, which is the exclusive or of its pieces' values.
pub fn Solver.combined_value(edit self, pieces: [Piece]) -> Value fails Repeats<Piece> {
  var total: Value = 0
  for piece in pieces { total ^= @value(piece) }
  total
}

// Who wins with perfect play.
pub fn Solver.winner(edit self, pieces: [Piece]) -> Player fails Repeats<Piece> {
  if @combined_value(pieces) == 0 { :second } else { :first }
}

// Every move that wins, in the order of the pieces and then of their moves. It's empty if the
// player to move loses.
pub fn Solver.winning_moves(edit self, pieces: [Piece]) -> List<Move<Piece>> fails Repeats<Piece> {
  total = @combined_value(pieces)
  var found = List<Move<Piece>>()
  if total == 0 { return found }

  for at, piece in pieces {
    // A move wins if what it leaves cancels the other pieces.
    others = total ^ @known[piece]
    for choice, leaves in @moves_of(piece) {
      if combine(@known, leaves) == others { found.push(Move { at, choice, leaves }) }
    }
  }

  found
}

fn combine<Piece: Key>(known: Map<Piece, Value>, pieces: [Piece]) -> Value {
  var total: Value = 0
  for piece in pieces { total ^= known[piece] }
  total
}

// Finds the value of a new piece, and of all that it leads to. The search keeps its own stack, as a
// game can last for millions of moves.
fn Solver.explore(edit self, start: Piece) fails Repeats<Piece> {
  // The pieces that are waiting for a value, in order. Each is left by a move of the one before.
  var path = Map<Piece, Visit<Piece>?>()
  path[start] = Visit { moves: @moves_of(start) }
  while not path.is_empty() {
    last = path.size - 1
    edit visit = path.value_at(last) else {
      path.value_at(last) = Visit { moves: @moves_of(path.key_at(last)), may_forget: false }
      continue
    }

    if visit.advance(@known) is some(next) {
      if path.position(next) is some(at) { fail Repeats { cycle: path.keys()[at..] } }
      if last >= recent_visits { forget(edit path.value_at(last - recent_visits)) }
      path[next] = Visit { moves: @moves_of(next) }
    } else {
      value = smallest_missing(visit.totals)
      piece = path.key_at(last)
      @known[piece] = value
      path.swap_remove(piece)
    }
  }
}

// Holding the moves of every piece on a long path takes gigabytes, so a visit is forgotten when the
// search is this far past it, and starts over later.
const recent_visits = 32

// That only happens once for each, or a piece with many moves could have them all listed again for
// each of them.
fn forget<Piece: Key + Copy + Owned>(edit visit: Visit<Piece>?) {
  if visit is some(Visit { may_forget: true, .. }) { visit = none }
}

// How far the search has got through one piece's moves.
type Visit<Piece: Key + Copy + Owned> {
  moves: List<List<Piece>>,
  // The combined value that each finished move leaves.
  totals: List<Value> = [],
  // How many pieces of the next move have been combined, and what they come to.
  pieces_done: Size = 0,
  subtotal: Value = 0,
  may_forget: Bool = true,
}

// Combines values until it meets a piece that has none yet, and returns that piece. Returns none
// when every move is finished.
fn Visit.advance(edit self, known: Map<Piece, Value>) -> Piece? {
  while @moves.get(@totals.size) is some(leaves) {
    if leaves.get(@pieces_done) is some(piece) {
      value = known.get(piece) else return piece
      @subtotal ^= value
      @pieces_done += 1
    } else {
      @totals.push(@subtotal)
      (@pieces_done, @subtotal) = (0, 0)
    }
  }

  none
}
