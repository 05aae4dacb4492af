// One piece's part in the solver's search, which can pause while another piece is solved.

import ./lemmas/piece_totals { total_is_kept }
import ./spec/known_values { has_all, is_value_of, only_grew, total }
import ./spec/routes
import ./values { Value, smallest_missing }

// How far the search has got through one piece's moves.
internal data Visit<Piece: Key + Copy + Owned> {
  moves: List<List<Piece>>,
  // The combined value that each finished move leaves.
  totals: List<Value> = [],
  // How many pieces of the next move have been combined, and what they come to.
  pieces_done: Size = 0,
  subtotal: Value = 0,
}

internal type Outcome<Piece: Owned> = waits_for(Piece) | has_value(Value)

// Combines values until it meets a piece that has none yet, or every move is finished.
internal fn Visit.advance(edit self, known: Map<Piece, Value>) -> Outcome<Piece> {
  proved require @is_right(known)
  claim @is_right(known) and @moves == old @moves
  claim match result {
    :waits_for(next) => not known.has(next) and routes.leads_to(@moves, next)
    :has_value(value) => is_value_of(known, @moves, value)
  }

  while @moves.get(@totals.size) is some(leaves) {
    if leaves.get(@pieces_done) is some(piece) {
      value = known.get(piece) else return :waits_for(piece)
      @subtotal ^= value
      @pieces_done += 1
    } else {
      @totals.push(@subtotal)
      (@pieces_done, @subtotal) = (0, 0)
    }
  }

  :has_value(smallest_missing(@totals))
}

// Whether what it has combined so far agrees with the known values.
internal spec fn Visit.is_right(self, known: Map<Piece, Value>) -> Bool {
  @totals.size <= @moves.size
    and (every i in 0..@totals.size {
      has_all(known, @moves[i]) and @totals[i] == total(known, @moves[i])
    })
    and if @moves.get(@totals.size) is some(leaves) {
      @pieces_done <= leaves.size
        and has_all(known, leaves[..@pieces_done])
        and @subtotal == total(known, leaves[..@pieces_done])
    } else {
      true
    }
}

internal proof fn stays_right<Piece: Key + Copy + Owned>(
  before: Map<Piece, Value>,
  after: Map<Piece, Value>,
  visit: Visit<Piece>,
) {
  require only_grew(before, after), visit.is_right(before)
  claim visit.is_right(after)

  // A finished move only leaves pieces whose values are known, and those don't change.
  prove every i in 0..visit.totals.size {
    has_all(after, visit.moves[i]) and visit.totals[i] == total(after, visit.moves[i])
  } by {
    total_is_kept(before, after, visit.moves[i])
  }
}
