// The solver's search, which goes depth first through the pieces that have no value yet.

import ./cycles/lookout { Lookout }
import ./cycles/refusals { Refusals, shows_a_cycle }
import ./line_of_play { LineOfPlay }
import ./spec/known_values { is_solved, only_grew }
import ./values { Value }

// Finds the value of the new piece at an index, and of all that it leads to. Or else it returns a
// route to a cycle, which may start from any piece of the position.
internal fn explore<Piece: Key + Copy + Owned>(
  moves_of: pure fn(Piece) -> List<List<Piece>>,
  edit known: Map<Piece, Value>,
  refused: Refusals<Piece>,
  position: [Piece],
  at: Size,
  edit lookout: Lookout<Piece>,
) -> List<Piece>? {
  proved require at < position.size and not known.has(position[at])
  proved require every piece, _ in known { is_solved(known, piece, moves_of(piece)) }
  proved require lookout.is_around(moves_of, position, at)
  claim every piece, _ in known { is_solved(known, piece, moves_of(piece)) }
  claim lookout.is_around(moves_of, position, at) and only_grew(old known, known)
  claim if result is some(route) {
    shows_a_cycle(moves_of, refused, position, route)
  } else {
    known.has(position[at])
  }

  start = position[at]
  var line = LineOfPlay<Piece>.new()
  line.push(moves_of, known, start)
  while not line.pieces.is_empty() {
    // The prover can guess some of these, but that lengthens the search in a user's project.
    invariant lookout.is_around(moves_of, position, at) and only_grew(old known, known)
    invariant every piece, _ in known { is_solved(known, piece, moves_of(piece)) }
    invariant line.is_right(moves_of, known)
    invariant if line.pieces.is_empty() { known.has(start) } else { line.pieces.key_at(0) == start }

    match line.advance(moves_of, known) {
      :has_value(value) => line.finish_last(moves_of, edit known, value)
      :waits_for(next) => {
        if line.pieces.has(next) or refused.has(next) { return line.route_to(moves_of, next) }

        // This line of play may never end, so look for a closer cycle before following it.
        route = lookout.look_before(moves_of, known, refused, position, at, next)
        if route is not none { return route }
        line.push(moves_of, known, next)
      }
    }
  }

  none
}
