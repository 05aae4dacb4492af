// Remembers the values of a game's pieces, and plays by them. search.stet works them out.

import ./cycles/lookout { Lookout }
import ./cycles/refusals { Refusals }
import ./lemmas/piece_totals { total_is_kept }
import ./lemmas/repetition
import ./lemmas/sprague_grundy
import ./search
import ./spec/known_values { has_all, is_solved, is_zero, only_grew, replaced, total }
import ./spec/perfect_play { can_win }
import ./spec/routes { leads_to_cycle, never_repeats }
import ./values { Value }

// Solves one game. Keep it between questions, since it remembers the values and cycles that it
// finds.
pub type Solver<Piece: Key + Copy + Owned> {
  internal readonly moves_of: fn(Piece) -> List<List<Piece>>,
  internal readonly known: Map<Piece, Value>,
  refused: Refusals<Piece>,
}
  // Every value that it remembers is right, and no piece that has one can come back.
  claim every piece, _ in @known { is_solved(@known, piece, @moves_of(piece)) }
  // Every cycle that it remembers for a piece is real, and play can reach it from that piece.
  claim refusals.are_real(@moves_of, @refused)
  // It goes on playing the game that it was given.
  claim every method { identical(@moves_of, old @moves_of) }
  // It never forgets a value.
  claim every method { only_grew(old @known, @known) }

// The first player is the one whose turn it is.
pub type Player = first | second

// A move in a position, which is a list of pieces.
pub data Move<Piece: Copy> {
  // The index of the piece to play in.
  at: Size,
  // The index of the move among those that the game lists for that piece.
  choice: Size,
  // The pieces that take its place.
  leaves: List<Piece>,
}

// The position after the move. Pass the position that the move was found for.
pub fn Move.applied_to(self, pieces: [Piece]) -> List<Piece> {
  require @at < pieces.size
  claim result == replaced(pieces, @at, @leaves)

  pieces[..@at] + @leaves + pieces[@at + 1..]
}

// Play could go on forever. Each piece of the cycle has a move that leaves the next one, and the
// last has a move that leaves the first.
pub data Repeats<Piece> { cycle: List<Piece> }

Repeats<Piece> is Shown {
  fn text(self) -> Text {
    "the game can repeat: a piece comes back after {@cycle.size.with_noun("move", "moves")}"
  }
}

// `moves_of` lists a piece's moves, each as the pieces that it leaves behind. It's a named
// function, or one with some of its arguments given, as in `take_up_to(_, 3)`.
pub fn Solver.new(take moves_of: fn(Piece) -> List<List<Piece>>) -> Solver<Piece> {
  claim identical(result.moves_of, moves_of)

  Solver { moves_of, known: Map(), refused: Map() }
}

// A piece's Sprague-Grundy number: the smallest combined value that none of its moves leaves.
pub fn Solver.value(edit self, piece: Piece) -> Value fails Repeats<Piece> {
  claim if fails Repeats { cycle } { leads_to_cycle(@moves_of, piece, cycle) }
  claim if succeeds { never_repeats(@moves_of, piece) }
  claim if succeeds { @known.get(piece) == result }

  if not @known.has(piece) {
    var lookout = Lookout<Piece>.new()
    @solve_or_refuse([piece], 0, edit lookout)
  }

  proof repetition.solved_never_repeats(@moves_of, @known, piece)
  @known[piece]
}

// The value of a whole position, which is the exclusive or of its pieces' values.
pub fn Solver.combined_value(edit self, pieces: [Piece]) -> Value fails Repeats<Piece> {
  claim if fails Repeats { cycle } {
    any piece in pieces { leads_to_cycle(@moves_of, piece, cycle) }
  }

  claim if succeeds {
    every piece in pieces { never_repeats(@moves_of, piece) }
  }

  claim if succeeds { has_all(@known, pieces) and result == total(@known, pieces) }

  var combined: Value = 0, lookout = Lookout<Piece>.new()
  for at, piece in pieces {
    invariant lookout.is_around(@moves_of, pieces, at)

    spec before = @known
    if not @known.has(piece) { @solve_or_refuse(pieces, at, edit lookout) }
    lookout.finish_piece()
    combined ^= @known[piece]
    proof repetition.solved_never_repeats(@moves_of, @known, piece)
    proof total_is_kept(before, @known, pieces[..at])
  }

  combined
}

// Who wins with perfect play.
pub fn Solver.winner(edit self, pieces: [Piece]) -> Player fails Repeats<Piece> {
  // The player that it names can force a win, and the other can't.
  claim if succeeds {
    every player: Player { can_win(@moves_of, pieces, player) == (player == result) }
  }

  claim if succeeds {
    has_all(@known, pieces) and (result == :second) == (total(@known, pieces) == 0)
  }

  claim if fails Repeats { cycle } {
    any piece in pieces { leads_to_cycle(@moves_of, piece, cycle) }
  }

  claim if succeeds {
    every piece in pieces { never_repeats(@moves_of, piece) }
  }

  combined = @combined_value(pieces)
  proof sprague_grundy.zero_decides(@moves_of, @known, pieces)
  if combined == 0 { :second } else { :first }
}

// Every move that wins, in the order of the pieces and then of their moves. It's empty if the
// player to move loses.
pub fn Solver.winning_moves(edit self, pieces: [Piece]) -> List<Move<Piece>> fails Repeats<Piece> {
  // Each is one of the game's moves, and leaves a combined value of zero.
  claim if succeeds {
    every move in result {
      move.at < pieces.size
        and @moves_of(pieces[move.at]).get(move.choice) == move.leaves
        and is_zero(@known, replaced(pieces, move.at, move.leaves))
    }
  }

  // No move that leaves zero is missing.
  claim if succeeds {
    every at, piece in pieces {
      every choice, leaves in @moves_of(piece) {
        if total(@known, replaced(pieces, at, leaves)) == 0 { lists(result, at, choice) }
      }
    }
  }

  // A move is listed exactly when whoever makes it can then force a win.
  claim if succeeds {
    every at, piece in pieces {
      every choice, leaves in @moves_of(piece) {
        lists(result, at, choice) == can_win(@moves_of, replaced(pieces, at, leaves), :second)
      }
    }
  }

  // Each comes once, and in order.
  claim if succeeds { are_in_order(result) }

  // A losing position has no such move, and any other has one.
  claim if succeeds { result.is_empty() == is_zero(@known, pieces) }
  claim if fails Repeats { cycle } {
    any piece in pieces { leads_to_cycle(@moves_of, piece, cycle) }
  }

  claim if succeeds {
    every piece in pieces { never_repeats(@moves_of, piece) }
  }

  combined = @combined_value(pieces)
  prove every at, piece in pieces {
    every leaves in @moves_of(piece) {
      has_all(@known, replaced(pieces, at, leaves))
        and (total(@known, replaced(pieces, at, leaves)) == 0)
          == (total(@known, leaves) == combined ^ @known[piece])
        and (total(@known, replaced(pieces, at, leaves)) == 0)
          == can_win(@moves_of, replaced(pieces, at, leaves), :second)
    }
  } by {
    piece_totals.total_after_move(@known, pieces, at, leaves)
    sprague_grundy.zero_decides(@moves_of, @known, replaced(pieces, at, leaves))
  }

  var found = List<Move<Piece>>()
  if combined == 0 { return found }

  spec lowered = piece_totals.piece_to_lower(@known, pieces, combined)
  proof piece_totals.some_piece_can_be_lowered(@known, pieces, combined)
  prove known_values.can_leave(
    @known,
    @moves_of(pieces[lowered]),
    combined ^ @known[pieces[lowered]],
  )

  for at, piece in pieces {
    invariant every move in found {
      move.at < pieces.size
        and @moves_of(pieces[move.at]).get(move.choice) == move.leaves
        and is_zero(@known, replaced(pieces, move.at, move.leaves))
    }

    invariant are_in_order(found) and every move in found { move.at < at }
    invariant every i in 0..at {
      every j, left in @moves_of(pieces[i]) {
        if total(@known, left) == combined ^ @known[pieces[i]] { lists(found, i, j) }
      }
    }

    // A move wins if what it leaves cancels the other pieces.
    others = combined ^ @known[piece]
    for choice, leaves in @moves_of(piece) {
      invariant are_in_order(found)
        and every move in found { (move.at, move.choice) < (at, choice) }
      invariant every i in 0..=at {
        every j, left in @moves_of(pieces[i]) {
          if (i < at or j < choice) and total(@known, left) == combined ^ @known[pieces[i]] {
            lists(found, i, j)
          }
        }
      }

      if combine(@known, leaves) == others { found.push(Move { at, choice, leaves }) }
    }
  }

  found
}

spec fn lists<Piece: Copy>(moves: [Move<Piece>], at: Int, choice: Int) -> Bool {
  any move in moves { move.at == at and move.choice == choice }
}

spec fn are_in_order<Piece: Copy>(moves: [Move<Piece>]) -> Bool {
  every later, b in moves {
    every a in moves[..later] { (a.at, a.choice) < (b.at, b.choice) }
  }
}

fn combine<Piece: Key + Copy>(known: Map<Piece, Value>, pieces: [Piece]) -> Value {
  claim result == total(known, pieces)

  var combined: Value = 0
  for piece in pieces { combined ^= known[piece] }
  combined
}

// Finds the value of the new piece at an index. It may refuse a cycle from any piece of the
// position.
fn Solver.solve_or_refuse(edit self, position: [Piece], at: Size, edit lookout: Lookout<Piece>)
    fails Repeats<Piece> {
  proved require at < position.size and not @known.has(position[at])
  proved require lookout.is_around(@moves_of, position, at)
  claim lookout.is_around(@moves_of, position, at)
  claim if fails Repeats { cycle } {
    any piece in position { leads_to_cycle(@moves_of, piece, cycle) }
  }

  claim if succeeds { @known.has(position[at]) }

  if @refused.get(position[at]) is some(cycle) { fail Repeats { cycle: cycle.value } }
  if search.explore(@moves_of, edit @known, @refused, position, at, edit lookout) is some(route) {
    fail Repeats { cycle: refusals.remember(@moves_of, edit @refused, route) }
  }
}
