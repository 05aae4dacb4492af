// Looks for the cycles that aren't near. Unlike a Horizon, it can be sent to any distance, but what
// it gets to depends on the order of the moves.

import ../spec/routes { is_route, is_route_from, leads_to }
import ../values { Value }
import ./refusals { Refusals }

// For each piece, some of those that its moves leave.
type Links<Piece> = Map<Piece, List<Piece>>

// If play can reach a cycle from the position, this finds a route that goes round one, or ends at a
// refused piece, once `max_links` is large enough.
internal fn find_route<Piece: Key + Copy + Owned>(
  moves_of: pure fn(Piece) -> List<List<Piece>>,
  known: Map<Piece, Value>,
  refused: Refusals<Piece>,
  position: [Piece],
  max_links: Size,
) -> List<Piece>? {
  claim if result is some(route) { is_route_from(moves_of, position, route) }

  starts = position.first_items(max_links)
  var links = nearest_links(moves_of, known, starts, max_links)
  for start in starts {
    if follow_links(moves_of, refused, edit links, start) is some(route) { return route }
  }

  none
}

// Goes breadth first. It skips the pieces that have a value, since they lead to no cycle.
fn nearest_links<Piece: Key + Copy + Owned>(
  moves_of: pure fn(Piece) -> List<List<Piece>>,
  known: Map<Piece, Value>,
  starts: [Piece],
  max_links: Size,
) -> Links<Piece> {
  claim are_real(moves_of, result)

  var links = Links<Piece>(), waiting = Deque<Piece>(), room = max_links
  for start in starts { waiting.push_back(start) }
  while room > 0 and waiting.pop_front() is some(piece) {
    if known.has(piece) or links.has(piece) { continue }
    left = first_left(moves_of(piece), room)
    room -= left.size
    for next in left { waiting.push_back(next) }
    links[piece] = left
  }

  links
}

// The first pieces that the moves leave, up to a limit.
fn first_left<Piece: Key + Copy + Owned>(moves: [List<Piece>], limit: Size) -> List<Piece> {
  claim result.size <= limit and every next in result { leads_to(moves, next) }

  var left = List<Piece>()
  for leaves in moves { left.extend(leaves.first_items(limit - left.size)) }
  left
}

// Goes depth first until it meets a piece on its own path, or a refused one. It removes each link
// that it follows, so none is followed twice, even from another start.
fn follow_links<Piece: Key + Copy + Owned>(
  moves_of: pure fn(Piece) -> List<List<Piece>>,
  refused: Refusals<Piece>,
  edit links: Links<Piece>,
  start: Piece,
) -> List<Piece>? {
  proved require are_real(moves_of, links)
  claim are_real(moves_of, links)
  claim if result is some(route) { route.first() == start and is_route(moves_of, route) }

  var path = Set<Piece>()
  path.add(start)
  while not path.is_empty() {
    invariant are_real(moves_of, links)
    invariant path.is_empty() or path.key_at(0) == start
    invariant every i in 1..path.size { leads_to(moves_of(path.key_at(i - 1)), path.key_at(i)) }

    piece = path.key_at(path.size - 1)
    if edit links.get(piece) is some(untried) and untried.pop() is some(next) {
      if path.has(next) or refused.has(next) { return path.keys() + [next] }
      path.add(next)
    } else {
      path.swap_remove(piece)
    }
  }

  none
}

spec fn are_real<Piece: Key + Copy>(
  moves_of: fn(Piece) -> List<List<Piece>>,
  links: Links<Piece>,
) -> Bool {
  every piece, left in links {
    every next in left { leads_to(moves_of(piece), next) }
  }
}
