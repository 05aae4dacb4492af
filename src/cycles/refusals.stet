// Remembers which pieces lead to a cycle, so that a later search can stop at the first that it
// meets.

import ../lemmas/repetition
import ../spec/routes { is_route, is_route_from, leads_to_cycle }

// For each piece, a cycle that play can reach from it. Many pieces share each one.
pub type Refusals<Piece> = Map<Piece, Frozen<List<Piece>>>

pub spec fn are_real<Piece: Key + Copy + Owned>(
  moves_of: fn(Piece) -> List<List<Piece>>,
  refused: Refusals<Piece>,
) -> Bool {
  every piece, cycle in refused { leads_to_cycle(moves_of, piece, cycle.value) }
}

// What each search has to report: a route from the position whose last piece has come back, or was
// refused. `first_cycle` is proved to get a real cycle from any such route.
pub spec fn shows_a_cycle<Piece: Key + Copy + Owned>(
  moves_of: fn(Piece) -> List<List<Piece>>,
  refused: Refusals<Piece>,
  position: [Piece],
  route: [Piece],
) -> Bool {
  is_route_from(moves_of, position, route) and ends_at_a_cycle(refused, route)
}

pub spec fn ends_at_a_cycle<Piece: Key + Copy + Owned>(
  refused: Refusals<Piece>,
  route: [Piece],
) -> Bool {
  last = route.last() else return false
  refused.has(last) or route[..route.size - 1].has(last)
}

// Returns the cycle that a route leads to, and remembers that for each piece on the way.
pub fn remember<Piece: Key + Copy + Owned>(
  moves_of: pure fn(Piece) -> List<List<Piece>>,
  edit refused: Refusals<Piece>,
  route: List<Piece>,
) -> List<Piece> {
  proved require are_real(moves_of, refused) and is_route(moves_of, route)
  proved require ends_at_a_cycle(refused, route)
  claim are_real(moves_of, refused) and leads_to_cycle(moves_of, route[0], result)

  (end, cycle) = first_cycle(moves_of, refused, route)
  for at in 0..end {
    proof repetition.leads_on_to_cycle(moves_of, route, at, end, cycle.value)
    refused[route[at]] = cycle
  }

  cycle.value
}

// The first index at which the route is known to lead to a cycle, and that cycle.
fn first_cycle<Piece: Key + Copy + Owned>(
  moves_of: pure fn(Piece) -> List<List<Piece>>,
  refused: Refusals<Piece>,
  route: List<Piece>,
) -> (Size, Frozen<List<Piece>>) {
  proved require are_real(moves_of, refused) and is_route(moves_of, route)
  proved require ends_at_a_cycle(refused, route)
  claim result.0 < route.size and leads_to_cycle(moves_of, route[result.0], result.1.value)

  // The route's last piece ends this loop, if no earlier one does.
  var passed = Set<Piece>()
  loop {
    invariant passed.size < route.size
      and every i in 0..passed.size { passed.key_at(i) == route[i] }
    decreases route.size - passed.size

    at = passed.size
    if refused.get(route[at]) is some(cycle) { return (at, cycle) }
    if passed.position(route[at]) is some(first) {
      proof repetition.closes_a_cycle(moves_of, route, first, at)
      return (at, Frozen.of(copy route[first..at]))
    }

    passed.add(route[at])
  }
}
