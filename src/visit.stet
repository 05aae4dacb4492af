// One piece's part in the solver's search, which can pause while another piece is solved.

import ./lemmas/piece_totals { total_is_kept }
import ./spec/known_values { has_all, is_solved, only_grew, total }
import ./spec/routes
import ./values { Value }

// How far the search has got through one piece's moves.
internal data Visit<Piece: Key + Copy + Owned> {
  moves: List<List<Piece>>,
  // The combined value that each finished move leaves.
  totals: List<Value> = [],
  // How many pieces of the next move have been combined, and what they come to.
  pieces_done: Size = 0,
  subtotal: Value = 0,
  may_forget: Bool = true,
}

// Combines values until it meets a piece that has none yet, and returns that piece. Returns none
// when every move is finished.
internal fn Visit.advance(edit self, known: Map<Piece, Value>) -> Piece? {
  proved require @is_right(known)
  claim @is_right(known) and @moves == old @moves
  claim if result is some(next) {
    not known.has(next) and routes.leads_to(@moves, next)
  } else {
    @totals.size == @moves.size
  }

  while @moves.get(@totals.size) is some(leaves) {
    if leaves.get(@pieces_done) is some(piece) {
      value = known.get(piece) else return piece
      @subtotal ^= value
      @pieces_done += 1
    } else {
      @totals.push(@subtotal)
      (@pieces_done, @subtotal) = (0, 0)
    }
  }

  none
}

// Whether what it has combined so far agrees with the known values.
internal spec fn Visit.is_right(self, known: Map<Piece, Value>) -> Bool {
  @totals.size <= @moves.size
    and (every i in 0..@totals.size {
      has_all(known, @moves[i]) and @totals[i] == total(known, @moves[i])
    })
    and if @moves.get(@totals.size) is some(leaves) {
      @pieces_done <= leaves.size
        and has_all(known, leaves[..@pieces_done])
        and @subtotal == total(known, leaves[..@pieces_done])
    } else {
      true
    }
}

internal proof fn stays_right<Piece: Key + Copy + Owned>(
  before: Map<Piece, Value>,
  after: Map<Piece, Value>,
  visit: Visit<Piece>,
) {
  require only_grew(before, after), visit.is_right(before)
  claim visit.is_right(after)

  // A finished move only leaves pieces whose values are known, and those don't change.
  prove every i in 0..visit.totals.size {
    has_all(after, visit.moves[i]) and visit.totals[i] == total(after, visit.moves[i])
  } by {
    total_is_kept(before, after, visit.moves[i])
  }
}

internal proof fn finishing_solves<Piece: Key + Copy + Owned>(
  before: Map<Piece, Value>,
  after: Map<Piece, Value>,
  piece: Piece,
  visit: Visit<Piece>,
  value: Value,
) {
  require only_grew(before, after),
    after.get(piece) == value,
    known_values.rank(after, piece) == before.size
  require visit.is_right(before), visit.totals.size == visit.moves.size
  require not visit.totals.has(value),
    every smaller: Value {
      if smaller < value { visit.totals.has(smaller) }
    }

  claim is_solved(after, piece, visit.moves)

  stays_right(before, after, visit)
}
