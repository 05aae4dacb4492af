// How play leads from one piece to another, and what it means for it to repeat.

// No piece that play can get to from this one ever comes back.
pub spec fn never_repeats<Piece: Key + Copy>(
  moves_of: fn(Piece) -> List<List<Piece>>,
  piece: Piece,
) -> Bool {
  opaque

  every cycle: List<Piece> { not leads_to_cycle(moves_of, piece, cycle) }
}

// The cycle is real, and play can get to it from the piece.
pub spec fn leads_to_cycle<Piece: Key + Copy>(
  moves_of: fn(Piece) -> List<List<Piece>>,
  piece: Piece,
  cycle: [Piece],
) -> Bool {
  is_cycle(moves_of, cycle) and can_reach(moves_of, piece, cycle[0])
}

// Each piece has a move that leaves the next, and the last has one that leaves the first.
pub spec fn is_cycle<Piece: Key + Copy>(
  moves_of: fn(Piece) -> List<List<Piece>>,
  cycle: [Piece],
) -> Bool {
  cycle.size > 0
    and leads_to(moves_of(cycle[cycle.size - 1]), cycle[0])
    and is_route(moves_of, cycle)
}

// A plain list has a largest size, and two routes have to join into one however long they are.
pub spec data Route<Piece> { pieces: List<Piece> }

pub spec fn can_reach<Piece: Key + Copy>(
  moves_of: fn(Piece) -> List<List<Piece>>,
  start: Piece,
  end: Piece,
) -> Bool {
  any route: Route<Piece> { connects(moves_of, route, start, end) }
}

pub spec fn connects<Piece: Key + Copy>(
  moves_of: fn(Piece) -> List<List<Piece>>,
  route: Route<Piece>,
  start: Piece,
  end: Piece,
) -> Bool {
  opaque

  route.pieces.first() == start and route.pieces.last() == end and is_route(moves_of, route.pieces)
}

// Each piece but the last has a move that leaves the next.
pub spec fn is_route<Piece: Key + Copy>(
  moves_of: fn(Piece) -> List<List<Piece>>,
  route: [Piece],
) -> Bool {
  every i in 1..route.size { leads_to(moves_of(route[i - 1]), route[i]) }
}

pub spec fn is_route_from<Piece: Key + Copy>(
  moves_of: fn(Piece) -> List<List<Piece>>,
  position: [Piece],
  route: [Piece],
) -> Bool {
  route.size > 0 and position.has(route[0]) and is_route(moves_of, route)
}

pub spec fn leads_to<Piece: Key + Copy>(moves: [List<Piece>], next: Piece) -> Bool {
  opaque

  any leaves in moves { leaves.has(next) }
}
