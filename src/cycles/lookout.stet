// Watches for cycles that the solver's own search, which goes depth first, might never get to.
//
// It looks in three ways, each of which takes over once the one before can see no farther: with a
// horizon around the position, with one around the piece being solved, and by the far search.

import ../values { Value }
import ./far_search
import ./horizon { Horizon }
import ./refusals { Refusals, shows_a_cycle }

// One serves a whole question, while the position's pieces are solved in turn.
pub type Lookout<Piece: Key + Copy + Owned> {
  around_position: Horizon<Piece>,
  // The other pieces may crowd a cycle that's near this one out of the position's horizon.
  around_piece: Horizon<Piece>,
  pieces_met: Size = 1,
}

pub fn Lookout.new() -> Lookout<Piece> {
  Lookout { around_position: Horizon.new(), around_piece: Horizon.new() }
}

pub fn Lookout.finish_piece(edit self) {
  @around_piece = Horizon.new()
  @pieces_met = 1
}

// Call this before the search from the piece at an index lists the moves of `next`. It may give a
// route that goes round a cycle or ends at a refused piece.
pub fn Lookout.look_before(
  edit self,
  moves_of: pure fn(Piece) -> List<List<Piece>>,
  known: Map<Piece, Value>,
  refused: Refusals<Piece>,
  position: [Piece],
  at: Size,
  next: Piece,
) -> List<Piece>? {
  proved require at < position.size and @is_around(moves_of, position, at)
  claim @is_around(moves_of, position, at)
  claim if result is some(route) { shows_a_cycle(moves_of, refused, position, route) }

  @pieces_met += 1
  var outlook = @around_position.widen_to(moves_of, known, refused, position, next)
  if outlook is :out_of_sight and position.size > 1 {
    outlook = @around_piece.widen_to(moves_of, known, refused, position[at..=at], next)
  }

  match take outlook {
    :clear => none
    :cycle(route) => route
    :out_of_sight => {
      // Look each time that the solver's search has doubled. An eighth as many links as pieces
      // keeps that cheap.
      if not @pieces_met.is_power_of_two() { return none }
      far_search.find_route(moves_of, known, refused, position[at..], @pieces_met / 8)
    }
  }
}

pub spec fn Lookout.is_around(
  self,
  moves_of: fn(Piece) -> List<List<Piece>>,
  position: [Piece],
  at: Size,
) -> Bool {
  @around_position.is_around(moves_of, position)
    and (at >= position.size or @around_piece.is_around(moves_of, position[at..=at]))
}
