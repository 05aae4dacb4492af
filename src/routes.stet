// How play leads from one piece to another. The claims about refusals are written in these terms,
// and nothing here is compiled.

import ./solved { is_solved, leads_to, rank }
import ./values { Value }

// No piece that play can get to from this one ever comes back.
pub spec fn never_repeats<Piece: Key + Copy>(
  moves_of: fn(Piece) -> List<List<Piece>>,
  piece: Piece,
) -> Bool {
  opaque

  every cycle: List<Piece> { not leads_to_cycle(moves_of, piece, cycle) }
}

// The cycle is real, and play can get to it from the piece.
pub spec fn leads_to_cycle<Piece: Key + Copy>(
  moves_of: fn(Piece) -> List<List<Piece>>,
  piece: Piece,
  cycle: [Piece],
) -> Bool {
  is_cycle(moves_of, cycle) and can_reach(moves_of, piece, cycle[0])
}

// Each piece has a move that leaves the next, and the last has one that leaves the first.
pub spec fn is_cycle<Piece: Key + Copy>(
  moves_of: fn(Piece) -> List<List<Piece>>,
  cycle: [Piece],
) -> Bool {
  cycle.size > 0
    and leads_to(moves_of(cycle[cycle.size - 1]), cycle[0])
    and is_route(moves_of, cycle)
}

pub spec fn can_reach<Piece: Key + Copy>(
  moves_of: fn(Piece) -> List<List<Piece>>,
  start: Piece,
  end: Piece,
) -> Bool {
  any route: List<Piece> {
    route.first() == start and route.last() == end and is_route(moves_of, route)
  }
}

// Each piece but the last has a move that leaves the next.
pub spec fn is_route<Piece: Key + Copy>(
  moves_of: fn(Piece) -> List<List<Piece>>,
  route: [Piece],
) -> Bool {
  every i in 1..route.size { leads_to(moves_of(route[i - 1]), route[i]) }
}

internal proof fn closes_a_cycle<Piece: Key + Copy>(
  moves_of: fn(Piece) -> List<List<Piece>>,
  route: List<Piece>,
  at: Int,
) {
  require 0 <= at < route.size <= 1 << 48, is_route(moves_of, route)
  require leads_to(moves_of(route[route.size - 1]), route[at])
  claim leads_to_cycle(moves_of, route[0], route[at..])

  reaches_its_end(moves_of, route[..=at])
}

proof fn reaches_its_end<Piece: Key + Copy>(
  moves_of: fn(Piece) -> List<List<Piece>>,
  route: List<Piece>,
) {
  require 0 < route.size <= 1 << 48, is_route(moves_of, route)
  claim can_reach(moves_of, route[0], route[route.size - 1])
}

internal proof fn solved_never_repeats<Piece: Key + Copy>(
  moves_of: fn(Piece) -> List<List<Piece>>,
  known: Map<Piece, Value>,
  start: Piece,
) {
  require known.has(start), every piece, _ in known { is_solved(known, piece, moves_of(piece)) }
  claim never_repeats(moves_of, start)

  falling_never_repeats(
    moves_of,
    piece => if known.has(piece) { rank(known, piece) } else { -1 },
    start,
  )
}

// Among the pieces that have a height, which is 0 or more, each move leaves only lower ones.
internal spec fn always_falls<Piece: Key + Copy>(
  moves_of: fn(Piece) -> List<List<Piece>>,
  height: fn(Piece) -> Int,
) -> Bool {
  every piece: Piece {
    height(piece) < 0 or every leaves in moves_of(piece) {
      every left in leaves { 0 <= height(left) < height(piece) }
    }
  }
}

// A cycle would have to fall all the way around.
internal proof fn falling_never_repeats<Piece: Key + Copy>(
  moves_of: fn(Piece) -> List<List<Piece>>,
  height: fn(Piece) -> Int,
  start: Piece,
) {
  require always_falls(moves_of, height), height(start) >= 0
  claim never_repeats(moves_of, start)

  prove every route: List<Piece> {
    if route.size > 0 and is_route(moves_of, route) and height(route[0]) >= 0 {
      0 <= height(route[route.size - 1]) <= height(route[0])
    }
  } by {
    // By induction along the route.
    a_route_falls(moves_of, height, route, route.size - 1)
  }
}

proof fn a_route_falls<Piece: Key + Copy>(
  moves_of: fn(Piece) -> List<List<Piece>>,
  height: fn(Piece) -> Int,
  route: [Piece],
  at: Int,
) {
  require always_falls(moves_of, height), is_route(moves_of, route)
  require 0 <= at < route.size, height(route[0]) >= 0
  claim 0 <= height(route[at]) <= height(route[0])

  if at > 0 { a_route_falls(moves_of, height, route, at - 1) }
}
