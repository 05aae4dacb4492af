// What it means for a solver's table of known values to be right.

import ../values { Value }

// The exclusive or of the pieces' values.
pub spec fn total<Piece: Key + Copy>(known: Map<Piece, Value>, pieces: [Piece]) -> Value {
  last = pieces.last() else return 0
  total(known, pieces[..pieces.size - 1]) ^ (known.get(last) else 0)
}

pub spec fn has_all<Piece: Key + Copy>(known: Map<Piece, Value>, pieces: [Piece]) -> Bool {
  every piece in pieces { known.has(piece) }
}

pub spec fn is_zero<Piece: Key + Copy>(known: Map<Piece, Value>, pieces: [Piece]) -> Bool {
  has_all(known, pieces) and total(known, pieces) == 0
}

// The position after a move in the piece at an index.
pub spec fn replaced<Piece: Copy>(pieces: [Piece], at: Int, leaves: [Piece]) -> [Piece] {
  require 0 <= at < pieces.size

  pieces[..at] + leaves + pieces[at + 1..]
}

// The pieces are ranked in the order that they were solved.
pub spec fn rank<Piece: Key + Copy>(known: Map<Piece, Value>, piece: Piece) -> Int {
  known.position(piece) else known.size
}

// Each move leaves only pieces of lower rank, so play can't repeat, and the piece's value is the
// smallest that no move leaves.
pub spec fn is_solved<Piece: Key + Copy>(
  known: Map<Piece, Value>,
  piece: Piece,
  moves: [List<Piece>],
) -> Bool {
  value = known.get(piece) else return false
  (every leaves in moves { has_all(known, leaves) and total(known, leaves) != value })
    and (every leaves in moves {
      every left in leaves { rank(known, left) < rank(known, piece) }
    })
    and every smaller: Value {
      if smaller < value { can_leave(known, moves, smaller) }
    }
}

// The moves leave only known pieces, and the value is the smallest that none of them leaves.
pub spec fn is_value_of<Piece: Key + Copy>(
  known: Map<Piece, Value>,
  moves: [List<Piece>],
  value: Value,
) -> Bool {
  (every leaves in moves { has_all(known, leaves) and total(known, leaves) != value })
    and every smaller: Value {
      if smaller < value { can_leave(known, moves, smaller) }
    }
}

pub spec fn can_leave<Piece: Key + Copy>(
  known: Map<Piece, Value>,
  moves: [List<Piece>],
  value: Value,
) -> Bool {
  any leaves in moves { total(known, leaves) == value }
}

// No piece has lost or changed its value or its rank.
pub spec fn only_grew<Piece: Key + Copy>(
  before: Map<Piece, Value>,
  after: Map<Piece, Value>,
) -> Bool {
  every piece, value in before {
    after.get(piece) == value and rank(after, piece) == rank(before, piece)
  }
}
