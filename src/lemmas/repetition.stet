// When a route leads to a cycle, and when play can't repeat at all.

import ../spec/known_values { is_solved, rank }
import ../spec/routes {
  Route, can_reach, connects, is_cycle, is_route, leads_to_cycle, never_repeats,
}
import ../values { Value }

pub proof fn closes_a_cycle<Piece: Key + Copy>(
  moves_of: fn(Piece) -> List<List<Piece>>,
  route: List<Piece>,
  first: Int,
  again: Int,
) {
  require 0 <= first < again < route.size, is_route(moves_of, route), route[first] == route[again]
  claim leads_to_cycle(moves_of, route[again], route[first..again])

  reaches_its_end(moves_of, route[first..=first])
}

pub proof fn leads_on_to_cycle<Piece: Key + Copy>(
  moves_of: fn(Piece) -> List<List<Piece>>,
  route: List<Piece>,
  earlier: Int,
  later: Int,
  cycle: [Piece],
) {
  require 0 <= earlier <= later < route.size, is_route(moves_of, route)
  require leads_to_cycle(moves_of, route[later], cycle)
  claim leads_to_cycle(moves_of, route[earlier], cycle)

  reaches_from_earlier(moves_of, route, earlier, later, cycle[0])
}

proof fn reaches_from_earlier<Piece: Key + Copy>(
  moves_of: fn(Piece) -> List<List<Piece>>,
  route: List<Piece>,
  earlier: Int,
  later: Int,
  end: Piece,
) {
  require 0 <= earlier <= later < route.size, is_route(moves_of, route)
  require can_reach(moves_of, route[later], end)
  claim can_reach(moves_of, route[earlier], end)

  prove every rest: Route<Piece> {
    if connects(moves_of, rest, route[later], end) { can_reach(moves_of, route[earlier], end) }
  } by {
    reaches_its_end(moves_of, route[earlier..later] + rest.pieces)
  }
}

proof fn reaches_its_end<Piece: Key + Copy>(
  moves_of: fn(Piece) -> List<List<Piece>>,
  route: List<Piece>,
) {
  require route.size > 0, is_route(moves_of, route)
  claim can_reach(moves_of, route[0], route[route.size - 1])

  prove connects(moves_of, Route { pieces: route }, route[0], route[route.size - 1])
}

pub proof fn solved_never_repeats<Piece: Key + Copy>(
  moves_of: fn(Piece) -> List<List<Piece>>,
  known: Map<Piece, Value>,
  start: Piece,
) {
  require known.has(start), every piece, _ in known { is_solved(known, piece, moves_of(piece)) }
  claim never_repeats(moves_of, start)

  falling_never_repeats(
    moves_of,
    piece => if known.has(piece) { rank(known, piece) } else { -1 },
    start,
  )
}

// Among the pieces that have a height, which is 0 or more, each move leaves only lower ones.
pub spec fn always_falls<Piece: Key + Copy>(
  moves_of: fn(Piece) -> List<List<Piece>>,
  height: fn(Piece) -> Int,
) -> Bool {
  every piece: Piece {
    height(piece) < 0 or every leaves in moves_of(piece) {
      every left in leaves { 0 <= height(left) < height(piece) }
    }
  }
}

// A cycle would have to fall all the way around.
pub proof fn falling_never_repeats<Piece: Key + Copy>(
  moves_of: fn(Piece) -> List<List<Piece>>,
  height: fn(Piece) -> Int,
  start: Piece,
) {
  require always_falls(moves_of, height), height(start) >= 0
  claim never_repeats(moves_of, start)

  prove every route: Route<Piece> {
    every end: Piece {
      if connects(moves_of, route, start, end) { height(end) >= 0 }
    }
  } by {
    // By induction along the route.
    a_route_falls(moves_of, height, route.pieces, route.pieces.size - 1)
  }

  prove every cycle: List<Piece> {
    if is_cycle(moves_of, cycle) { height(cycle[0]) < 0 }
  } by {
    if height(cycle[0]) >= 0 { a_route_falls(moves_of, height, cycle, cycle.size - 1) }
  }
}

proof fn a_route_falls<Piece: Key + Copy>(
  moves_of: fn(Piece) -> List<List<Piece>>,
  height: fn(Piece) -> Int,
  route: [Piece],
  at: Int,
) {
  require always_falls(moves_of, height), is_route(moves_of, route)
  require 0 <= at < route.size, height(route[0]) >= 0
  claim 0 <= height(route[at]) <= height(route[0])

  if at > 0 { a_route_falls(moves_of, height, route, at - 1) }
}
