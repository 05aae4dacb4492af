// What it means for a table of pieces' values to be right. The solver's claims are written in these
// terms, and nothing here is compiled.

import ./values { Value }

// The exclusive or of the pieces' values.
pub spec fn total<Piece: Key + Copy>(known: Map<Piece, Value>, pieces: [Piece]) -> Value {
  last = pieces.last() else return 0
  total(known, pieces[..pieces.size - 1]) ^ (known.get(last) else 0)
}

pub spec fn has_all<Piece: Key + Copy>(known: Map<Piece, Value>, pieces: [Piece]) -> Bool {
  every piece in pieces { known.has(piece) }
}

// The pieces are ranked in the order that they were solved.
pub spec fn rank<Piece: Key + Copy>(known: Map<Piece, Value>, piece: Piece) -> Int {
  known.position(piece) else known.size
}

// Each move leaves only pieces of lower rank, so play can't repeat, and the piece's value is the
// smallest that no move leaves.
pub spec fn is_solved<Piece: Key + Copy>(
  known: Map<Piece, Value>,
  piece: Piece,
  moves: [List<Piece>],
) -> Bool {
  value = known.get(piece) else return false
  (every leaves in moves { has_all(known, leaves) and total(known, leaves) != value })
    and (every leaves in moves {
      every left in leaves { rank(known, left) < rank(known, piece) }
    })
    and every smaller: Value {
      if smaller < value { can_leave(known, moves, smaller) }
    }
}

pub spec fn can_leave<Piece: Key + Copy>(
  known: Map<Piece, Value>,
  moves: [List<Piece>],
  value: Value,
) -> Bool {
  any leaves in moves { total(known, leaves) == value }
}

// No piece has lost or changed its value or its rank.
pub spec fn only_grew<Piece: Key + Copy>(
  before: Map<Piece, Value>,
  after: Map<Piece, Value>,
) -> Bool {
  every piece, value in before {
    after.get(piece) == value and rank(after, piece) == rank(before, piece)
  }
}

internal proof fn total_is_kept<Piece: Key + Copy>(
  before: Map<Piece, Value>,
  after: Map<Piece, Value>,
  pieces: [Piece],
) {
  require only_grew(before, after), has_all(before, pieces)
  claim has_all(after, pieces) and total(after, pieces) == total(before, pieces)
}

internal proof fn stays_solved<Piece: Key + Copy>(
  before: Map<Piece, Value>,
  after: Map<Piece, Value>,
  piece: Piece,
  moves: [List<Piece>],
) {
  require only_grew(before, after), is_solved(before, piece, moves)
  claim is_solved(after, piece, moves)

  prove every leaves in moves {
    has_all(after, leaves) and total(after, leaves) == total(before, leaves)
  } by {
    total_is_kept(before, after, leaves)
  }
}
