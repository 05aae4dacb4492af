// Looks for the cycles that aren't near. Unlike a Horizon, it can be sent to any distance, but what
// it gets to depends on the order of the moves.

import ../spec/routes { leads_to }
import ../values { Value }
import ./reached { Reached }
import ./refusals { Refusals, shows_a_cycle }
import ./walk { Link, Walk }

// For each piece that was reached, the indexes of some that its moves leave.
type Links = List<List<Size>>

// If play can reach a cycle from the position, this finds a route that goes round one, or ends at a
// refused piece, once `max_links` is large enough.
internal fn find_route<Piece: Key + Copy + Owned>(
  moves_of: pure fn(Piece) -> List<List<Piece>>,
  known: Map<Piece, Value>,
  refused: Refusals<Piece>,
  position: [Piece],
  max_links: Size,
) -> List<Piece>? {
  claim if result is some(route) { shows_a_cycle(moves_of, refused, position, route) }

  var reached = Reached<Piece>.new()
  for start in position.first_items(max_links) { reached.add(start, from: none) }

  start_count = reached.pieces.size
  links = spread(moves_of, known, position, edit reached, max_links)

  var walk = Walk.new(reached.pieces.size)
  for start in reverse 0..start_count { walk.add(Link { from: none, to: start }) }
  while walk.advance() is some(step) {
    invariant reached.is_walked_by(moves_of, walk)

    if step.has_come_back or refused.has(reached.pieces.key_at(step.at)) {
      return reached.route_along(moves_of, position, walk)
    }

    for to in links[step.at] { walk.add(Link { from: step.at, to }) }
  }

  none
}

// Adds to the pieces breadth first, until it has listed `max_links` links. A piece that has a value
// gets none, since it leads to no cycle.
fn spread<Piece: Key + Copy + Owned>(
  moves_of: pure fn(Piece) -> List<List<Piece>>,
  known: Map<Piece, Value>,
  position: [Piece],
  edit reached: Reached<Piece>,
  max_links: Size,
) -> Links {
  proved require reached.is_from(moves_of, position)
  claim reached.is_from(moves_of, position) and are_links(moves_of, reached, result)

  var links = Links(), room = max_links
  while links.size < reached.pieces.size {
    invariant reached.is_from(moves_of, position) and are_links(moves_of, reached, links)

    at = links.size
    links.push([])
    if room == 0 or known.has(reached.pieces.key_at(at)) { continue }

    spec piece = reached.pieces.key_at(at)
    left = first_left(moves_of(reached.pieces.key_at(at)), room)
    room -= left.size
    for next in left {
      invariant reached.is_from(moves_of, position) and are_links(moves_of, reached, links)
      invariant at < reached.pieces.size and reached.pieces.key_at(at) == piece

      to = reached.pieces.position(next) else reached.pieces.size
      if to == reached.pieces.size { reached.add(next, from: at) }
      links[at].push(to)
    }
  }

  links
}

// The first pieces that the moves leave, up to a limit.
fn first_left<Piece: Key + Copy + Owned>(moves: [List<Piece>], limit: Size) -> List<Piece> {
  claim result.size <= limit and every next in result { leads_to(moves, next) }

  var left = List<Piece>()
  for leaves in moves {
    if left.size == limit { break }
    left.extend(leaves.first_items(limit - left.size))
  }

  left
}

spec fn are_links<Piece: Key + Copy + Owned>(
  moves_of: fn(Piece) -> List<List<Piece>>,
  reached: Reached<Piece>,
  links: Links,
) -> Bool {
  every from, targets in links {
    every to in targets { reached.is_link(moves_of, from, to) }
  }
}
