// How the combined value of a solver's pieces changes with a move, and that it doesn't change as
// more pieces are solved.

import ../spec/known_values { has_all, is_solved, is_value_of, only_grew, rank, replaced, total }
import ../values { Value }

pub proof fn total_is_kept<Piece: Key + Copy>(
  before: Map<Piece, Value>,
  after: Map<Piece, Value>,
  pieces: [Piece],
) {
  require only_grew(before, after), has_all(before, pieces)
  claim has_all(after, pieces) and total(after, pieces) == total(before, pieces)
}

pub proof fn stays_solved<Piece: Key + Copy>(
  before: Map<Piece, Value>,
  after: Map<Piece, Value>,
  piece: Piece,
  moves: [List<Piece>],
) {
  require only_grew(before, after), is_solved(before, piece, moves)
  claim is_solved(after, piece, moves)

  prove every leaves in moves {
    has_all(after, leaves) and total(after, leaves) == total(before, leaves)
  } by {
    total_is_kept(before, after, leaves)
  }
}

pub proof fn becomes_solved<Piece: Key + Copy>(
  before: Map<Piece, Value>,
  after: Map<Piece, Value>,
  piece: Piece,
  moves: [List<Piece>],
  value: Value,
) {
  require only_grew(before, after), is_value_of(before, moves, value)
  require after.get(piece) == value, rank(after, piece) == before.size
  claim is_solved(after, piece, moves)

  prove every leaves in moves {
    has_all(after, leaves) and total(after, leaves) == total(before, leaves)
  } by {
    total_is_kept(before, after, leaves)
  }
}

proof fn total_of_joined<Piece: Key + Copy>(
  known: Map<Piece, Value>,
  front: [Piece],
  back: [Piece],
) {
  claim total(known, front + back) == total(known, front) ^ total(known, back)

  if back.last() is some(last) {
    spec rest = back[..back.size - 1]
    spec value = known.get(last) else 0
    total_of_joined(known, front, rest)
    prove total(known, front + back) == total(known, front + rest) ^ value
    regroup(total(known, front), total(known, rest), value)  // Exclusive or is associative.
  }
}

pub proof fn total_after_move<Piece: Key + Copy>(
  known: Map<Piece, Value>,
  pieces: [Piece],
  at: Int,
  leaves: [Piece],
) {
  require 0 <= at < pieces.size, has_all(known, pieces), has_all(known, leaves)
  claim has_all(known, replaced(pieces, at, leaves))
  claim (total(known, replaced(pieces, at, leaves)) == 0)
    == (total(known, leaves) == total(known, pieces) ^ known[pieces[at]])

  total_of_joined(known, pieces[..at], leaves)
  total_of_joined(known, pieces[..at] + leaves, pieces[at + 1..])
  total_of_joined(known, pieces[..at + 1], pieces[at + 1..])

  // Without these steps the search is so long that it can fail in a project that imports this one.
  spec front = total(known, pieces[..at])
  spec back = total(known, pieces[at + 1..])
  prove total(known, pieces[..at + 1]) == front ^ known[pieces[at]]  // It ends with the piece.
  cancels(front, back, known[pieces[at]], total(known, leaves))  // The rest is about bits alone.
}

// The index of a piece whose value falls when it's combined with `change`, or -1.
pub spec fn piece_to_lower<Piece: Key + Copy>(
  known: Map<Piece, Value>,
  pieces: [Piece],
  change: Value,
) -> Int {
  last = pieces.last() else return -1
  value = known.get(last) else 0
  if value ^ change < value {
    pieces.size - 1
  } else {
    piece_to_lower(known, pieces[..pieces.size - 1], change)
  }
}

// This is Bouton's argument for Nim: if the total has the top bit of `change`, so does some piece.
pub proof fn some_piece_can_be_lowered<Piece: Key + Copy>(
  known: Map<Piece, Value>,
  pieces: [Piece],
  change: Value,
) {
  require has_all(known, pieces), total(known, pieces) ^ change < total(known, pieces)

  spec at = piece_to_lower(known, pieces, change)
  claim 0 <= at < pieces.size and known[pieces[at]] ^ change < known[pieces[at]]

  if pieces.last() is some(last) and known[last] ^ change >= known[last] {
    some_piece_can_be_lowered(known, pieces[..pieces.size - 1], change)
  }
}

pub proof fn regroup(a: Value, b: Value, c: Value) { claim (a ^ b) ^ c == a ^ (b ^ c) }

pub proof fn cancels(front: Value, back: Value, was: Value, now: Value) {
  claim (front ^ now ^ back == 0) == (now == front ^ was ^ back ^ was)
}
