// The Sprague-Grundy theorem, that a position's combined value tells who can force a win.

import ../spec/known_values { has_all, is_solved, rank, replaced, total }
import ../spec/perfect_play { Turns, can_win, can_win_within }
import ../values { Value }
import ./piece_totals

pub proof fn zero_decides<Piece: Key + Copy>(
  moves_of: fn(Piece) -> List<List<Piece>>,
  known: Map<Piece, Value>,
  pieces: [Piece],
) {
  require every piece, _ in known { is_solved(known, piece, moves_of(piece)) }
  require has_all(known, pieces)
  claim can_win(moves_of, pieces, :first) == (total(known, pieces) != 0)
  claim can_win(moves_of, pieces, :second) == (total(known, pieces) == 0)

  spec lengths = lengths_by_rank(moves_of, known, known.size)
  lengths_are_bounds(moves_of, known, known.size)
  spec enough = Turns { count: length(known, lengths, pieces) }
  zero_decides_within(moves_of, known, lengths, pieces, enough.count)
  prove every limit: Turns {
    not can_win_within(
      moves_of,
      pieces,
      if total(known, pieces) == 0 { :first } else { :second },
      limit.count,
    )
  } by {
    zero_decides_within(moves_of, known, lengths, pieces, limit.count)
  }
}

// By induction on the turns. A user's project proves this again with their own `moves_of`, which
// makes every search longer, so each part is a small lemma of its own.
proof fn zero_decides_within<Piece: Key + Copy>(
  moves_of: fn(Piece) -> List<List<Piece>>,
  known: Map<Piece, Value>,
  lengths: [Int],
  pieces: [Piece],
  turns: Int,
) {
  require every piece, _ in known { is_solved(known, piece, moves_of(piece)) }
  require has_all(known, pieces), lengths.size == known.size, are_bounds(moves_of, known, lengths)
  decreases max(turns, 0)
  claim is_decided(moves_of, known, lengths, pieces, turns)

  prove every at, piece in pieces {
    every leaves in moves_of(piece) {
      length(known, lengths, replaced(pieces, at, leaves)) < length(known, lengths, pieces)
    }
  } by {
    a_move_shortens(known, lengths, pieces, at, leaves)
  }

  prove every at, piece in pieces {
    every leaves in moves_of(piece) {
      if turns > 0 {
        is_decided(moves_of, known, lengths, replaced(pieces, at, leaves), turns - 1)
      }
    }
  } by {
    piece_totals.total_after_move(known, pieces, at, leaves)  // What it leaves is known.
    zero_decides_within(moves_of, known, lengths, replaced(pieces, at, leaves), turns - 1)
  }

  only_others_leave_zero(moves_of, known, pieces)
  one_more_turn(moves_of, known, lengths, pieces, turns)
}

// A position is decided if those that its moves lead to are.
proof fn one_more_turn<Piece: Key + Copy>(
  moves_of: fn(Piece) -> List<List<Piece>>,
  known: Map<Piece, Value>,
  lengths: [Int],
  pieces: [Piece],
  turns: Int,
) {
  require can_leave_zero(moves_of, known, pieces) == (total(known, pieces) != 0)
  require every at, piece in pieces {
    every leaves in moves_of(piece) {
      length(known, lengths, replaced(pieces, at, leaves)) < length(known, lengths, pieces)
        and (turns <= 0
          or is_decided(moves_of, known, lengths, replaced(pieces, at, leaves), turns - 1))
    }
  }

  claim is_decided(moves_of, known, lengths, pieces, turns)
}

spec fn can_leave_zero<Piece: Key + Copy>(
  moves_of: fn(Piece) -> List<List<Piece>>,
  known: Map<Piece, Value>,
  pieces: [Piece],
) -> Bool {
  any at, piece in pieces {
    any leaves in moves_of(piece) { total(known, replaced(pieces, at, leaves)) == 0 }
  }
}

// Every move from zero leaves some other value, and from any other some move leaves zero.
proof fn only_others_leave_zero<Piece: Key + Copy>(
  moves_of: fn(Piece) -> List<List<Piece>>,
  known: Map<Piece, Value>,
  pieces: [Piece],
) {
  require every piece in pieces { is_solved(known, piece, moves_of(piece)) }
  claim can_leave_zero(moves_of, known, pieces) == (total(known, pieces) != 0)

  spec combined = total(known, pieces)
  if combined == 0 {
    prove every at, piece in pieces {
      every leaves in moves_of(piece) { total(known, replaced(pieces, at, leaves)) != 0 }
    } by {
      leaves_zero_by_cancelling(known, pieces, at, moves_of(piece))
    }
  } else {
    spec at = piece_totals.piece_to_lower(known, pieces, combined)
    piece_totals.some_piece_can_be_lowered(known, pieces, combined)
    leaves_zero_by_cancelling(known, pieces, at, moves_of(pieces[at]))
  }
}

// A move in one piece leaves zero if it cancels the others. No move keeps the piece's value, and
// some move leaves each smaller one.
proof fn leaves_zero_by_cancelling<Piece: Key + Copy>(
  known: Map<Piece, Value>,
  pieces: [Piece],
  at: Int,
  moves: [List<Piece>],
) {
  require 0 <= at < pieces.size, has_all(known, pieces), is_solved(known, pieces[at], moves)

  spec others = total(known, pieces) ^ known[pieces[at]]
  spec leaves_zero = any leaves in moves { total(known, replaced(pieces, at, leaves)) == 0 }
  claim if total(known, pieces) == 0 { not leaves_zero }
  claim if others < known[pieces[at]] { leaves_zero }

  prove every leaves in moves {
    (total(known, replaced(pieces, at, leaves)) == 0) == (total(known, leaves) == others)
  } by {
    piece_totals.total_after_move(known, pieces, at, leaves)
  }

  if others < known[pieces[at]] { can_leave_smaller(known, pieces[at], moves, others) }
}

proof fn can_leave_smaller<Piece: Key + Copy>(
  known: Map<Piece, Value>,
  piece: Piece,
  moves: [List<Piece>],
  smaller: Value,
) {
  require is_solved(known, piece, moves), smaller < known[piece]
  claim known_values.can_leave(known, moves, smaller)
}

// The player whom the combined value is against can't win, and the other can if there's time.
spec fn is_decided<Piece: Key + Copy>(
  moves_of: fn(Piece) -> List<List<Piece>>,
  known: Map<Piece, Value>,
  lengths: [Int],
  pieces: [Piece],
  turns: Int,
) -> Bool {
  first_wins = can_win_within(moves_of, pieces, :first, turns)
  second_wins = can_win_within(moves_of, pieces, :second, turns)
  (if total(known, pieces) == 0 { not first_wins } else { not second_wins })
    and (turns < length(known, lengths, pieces) or first_wins or second_wins)
}

// Play from these pieces can't last for more turns than this, if `lengths` are bounds.
spec fn length<Piece: Key + Copy>(
  known: Map<Piece, Value>,
  lengths: [Int],
  pieces: [Piece],
) -> Int {
  claim result >= 0

  pieces.sum(piece => max(lengths.get(rank(known, piece)) else 0, 0))
}

// Each piece's length, which is at the index of its rank, is more than any of its moves leaves.
spec fn are_bounds<Piece: Key + Copy>(
  moves_of: fn(Piece) -> List<List<Piece>>,
  known: Map<Piece, Value>,
  lengths: [Int],
) -> Bool {
  lengths.size <= known.size and every i, bound in lengths {
    every leaves in moves_of(known.key_at(i)) { length(known, lengths, leaves) < bound }
  }
}

spec fn lengths_by_rank<Piece: Key + Copy>(
  moves_of: fn(Piece) -> List<List<Piece>>,
  known: Map<Piece, Value>,
  count: Int,
) -> [Int] {
  require 0 <= count <= known.size
  claim result.size == count

  if count == 0 { return [] }
  earlier = lengths_by_rank(moves_of, known, count - 1)
  earlier + [1 + moves_of(known.key_at(count - 1)).sum(leaves => length(known, earlier, leaves))]
}

proof fn lengths_are_bounds<Piece: Key + Copy>(
  moves_of: fn(Piece) -> List<List<Piece>>,
  known: Map<Piece, Value>,
  count: Int,
) {
  require 0 <= count <= known.size
  require every piece, _ in known { is_solved(known, piece, moves_of(piece)) }
  claim are_bounds(moves_of, known, lengths_by_rank(moves_of, known, count))

  if count > 0 {
    lengths_are_bounds(moves_of, known, count - 1)
    spec earlier = lengths_by_rank(moves_of, known, count - 1)
    spec lengths = lengths_by_rank(moves_of, known, count)
    prove every i in 0..count {
      every leaves in moves_of(known.key_at(i)) {
        length(known, lengths, leaves) == length(known, earlier, leaves)
      }
    }
  }
}

proof fn a_move_shortens<Piece: Key + Copy>(
  known: Map<Piece, Value>,
  lengths: [Int],
  pieces: [Piece],
  at: Int,
  leaves: [Piece],
) {
  require 0 <= at < pieces.size
  require length(known, lengths, leaves) < (lengths.get(rank(known, pieces[at])) else 0)
  claim length(known, lengths, replaced(pieces, at, leaves)) < length(known, lengths, pieces)
}
