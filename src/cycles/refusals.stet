// Remembers which pieces lead to a cycle, so that a later search can stop at the first that it
// meets.

import ../lemmas/repetition
import ../spec/routes { is_route, leads_to_cycle }

// For each piece, a cycle that play can reach from it. Many pieces share each one.
pub type Refusals<Piece> = Map<Piece, Frozen<List<Piece>>>

pub spec fn are_real<Piece: Key + Copy + Owned>(
  moves_of: fn(Piece) -> List<List<Piece>>,
  refused: Refusals<Piece>,
) -> Bool {
  every piece, cycle in refused { leads_to_cycle(moves_of, piece, cycle.value) }
}

// Takes a route that comes back to one of its own pieces, or gets to one that was refused. Returns
// the cycle that it leads to, and remembers that for each piece on the way.
pub fn remember<Piece: Key + Copy + Owned>(
  moves_of: pure fn(Piece) -> List<List<Piece>>,
  edit refused: Refusals<Piece>,
  route: List<Piece>,
) -> List<Piece> {
  proved require are_real(moves_of, refused) and is_route(moves_of, route)
  claim are_real(moves_of, refused) and leads_to_cycle(moves_of, route[0], result)

  (end, cycle) = first_cycle(moves_of, refused, route)
  for at in 0..end {
    proof repetition.leads_on_to_cycle(moves_of, route, at, end, cycle.value)
    refused[route[at]] = cycle
  }

  cycle.value
}

// The first index at which the route is known to lead to a cycle, and that cycle.
fn first_cycle<Piece: Key + Copy + Owned>(
  moves_of: pure fn(Piece) -> List<List<Piece>>,
  refused: Refusals<Piece>,
  route: List<Piece>,
) -> (Size, Frozen<List<Piece>>) {
  proved require are_real(moves_of, refused) and is_route(moves_of, route)
  claim result.0 < route.size and leads_to_cycle(moves_of, route[result.0], result.1.value)

  var passed = Set<Piece>()
  for at, piece in route {
    invariant passed.size == at and every i in 0..at { passed.key_at(i) == route[i] }

    if refused.get(piece) is some(cycle) { return (at, cycle) }
    if passed.position(piece) is some(first) {
      proof repetition.closes_a_cycle(moves_of, route, first, at)
      return (at, Frozen.of(copy route[first..at]))
    }

    passed.add(piece)
  }

  panic("a search only gives a route that leads to a cycle")
}
