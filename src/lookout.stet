// Watches for cycles that the solver's own search, which goes depth first, might never get to.

import ./horizon { Horizon }
import ./nearby
import ./refusals { Refusals }
import ./spec/routes { is_route_from }
import ./values { Value }

// One serves a whole question, while the position's pieces are solved in turn.
internal type Lookout<Piece: Key + Copy + Owned> {
  around_position: Horizon<Piece>,
  // The other pieces may crowd a cycle that's near this one out of the position's horizon.
  around_piece: Horizon<Piece>,
  pieces_met: Size = 1,
}

internal fn Lookout.new() -> Lookout<Piece> {
  Lookout { around_position: Horizon.new(), around_piece: Horizon.new() }
}

internal fn Lookout.finish_piece(edit self) {
  @around_piece = Horizon.new()
  @pieces_met = 1
}

// Call this before the search from the piece at an index lists the moves of `next`. It may give a
// route that goes round a cycle or ends at a refused piece.
internal fn Lookout.route_to_cycle(
  edit self,
  moves_of: pure fn(Piece) -> List<List<Piece>>,
  known: Map<Piece, Value>,
  refused: Refusals<Piece>,
  position: [Piece],
  at: Size,
  next: Piece,
) -> List<Piece>? {
  proved require at < position.size and @is_around(moves_of, position, at)
  claim @is_around(moves_of, position, at)
  claim if result is some(route) { is_route_from(moves_of, position, route) }

  @pieces_met += 1
  if not @around_position.is_spent {
    found = @around_position.route_to_cycle(moves_of, known, refused, position, next)
    if found is not none or not @around_position.is_spent { return found }
  }

  if position.size > 1 and not @around_piece.is_spent {
    found = @around_piece.route_to_cycle(moves_of, known, refused, position[at..=at], next)
    if found is not none or not @around_piece.is_spent { return found }
  }

  // Past the horizons, look around each time that the search has doubled. An eighth as many links
  // as pieces keeps that cheap.
  if not @pieces_met.is_power_of_two() { return none }
  nearby.route_to_cycle(moves_of, known, refused, position[at..], @pieces_met / 8)
}

internal spec fn Lookout.is_around(
  self,
  moves_of: fn(Piece) -> List<List<Piece>>,
  position: [Piece],
  at: Size,
) -> Bool {
  @around_position.is_around(moves_of, position)
    and (at >= position.size or @around_piece.is_around(moves_of, position[at..=at]))
}
