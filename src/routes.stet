// How play leads from one piece to another. The claims about refusals are written in these terms,
// and nothing here is compiled.

import ./solved { leads_to }

// The cycle is real, and play can get to it from the piece.
pub spec fn leads_to_cycle<Piece: Key + Copy>(
  moves_of: fn(Piece) -> List<List<Piece>>,
  piece: Piece,
  cycle: [Piece],
) -> Bool {
  is_cycle(moves_of, cycle) and can_reach(moves_of, piece, cycle[0])
}

// Each piece has a move that leaves the next, and the last has one that leaves the first.
pub spec fn is_cycle<Piece: Key + Copy>(
  moves_of: fn(Piece) -> List<List<Piece>>,
  cycle: [Piece],
) -> Bool {
  cycle.size > 0
    and leads_to(moves_of(cycle[cycle.size - 1]), cycle[0])
    and is_route(moves_of, cycle)
}

pub spec fn can_reach<Piece: Key + Copy>(
  moves_of: fn(Piece) -> List<List<Piece>>,
  start: Piece,
  end: Piece,
) -> Bool {
  any route: List<Piece> {
    route.first() == start and route.last() == end and is_route(moves_of, route)
  }
}

// Each piece but the last has a move that leaves the next.
pub spec fn is_route<Piece: Key + Copy>(
  moves_of: fn(Piece) -> List<List<Piece>>,
  route: [Piece],
) -> Bool {
  every i in 1..route.size { leads_to(moves_of(route[i - 1]), route[i]) }
}

internal proof fn closes_a_cycle<Piece: Key + Copy>(
  moves_of: fn(Piece) -> List<List<Piece>>,
  route: List<Piece>,
  at: Int,
) {
  require 0 <= at < route.size <= 1 << 48, is_route(moves_of, route)
  require leads_to(moves_of(route[route.size - 1]), route[at])
  claim leads_to_cycle(moves_of, route[0], route[at..])

  reaches_its_end(moves_of, route[..=at])
}

proof fn reaches_its_end<Piece: Key + Copy>(
  moves_of: fn(Piece) -> List<List<Piece>>,
  route: List<Piece>,
) {
  require 0 < route.size <= 1 << 48, is_route(moves_of, route)
  claim can_reach(moves_of, route[0], route[route.size - 1])
}
