// Looks for the cycles that aren't near. Unlike a Horizon, it can be sent to any distance, but what
// it gets to depends on the order of the moves.

import ../spec/routes { leads_to }
import ../values { Value }
import ./reached { Reached }
import ./refusals { Refusals, shows_a_cycle }
import ./walk { Link, Walk }

// The links from piece n are `all[bounds[n]..bounds[n + 1]]`. A list for each piece would take more
// time and memory.
data Links { all: List<Link> = [], bounds: List<Size> = [0] }

fn Links.from(self, at: Size) -> [Link] { @all[@bounds[at]..@bounds[at + 1]] }

// If play can reach a cycle from the position, this finds a route that goes round one, or ends at a
// refused piece, once `max_links` is large enough.
internal fn find_route<Piece: Key + Copy + Owned>(
  moves_of: pure fn(Piece) -> List<List<Piece>>,
  known: Map<Piece, Value>,
  refused: Refusals<Piece>,
  position: [Piece],
  max_links: Size,
) -> List<Piece>? {
  claim if result is some(route) { shows_a_cycle(moves_of, refused, position, route) }

  var reached = Reached<Piece>.new()
  for start in position.first_items(max_links) { reached.add(start, from: none) }

  start_count = reached.pieces.size
  links = spread(moves_of, known, position, edit reached, max_links)

  var walk = Walk.new(reached.pieces.size)
  for start in reverse 0..start_count { walk.add(Link { from: none, to: start }) }
  while walk.advance() is some(step) {
    invariant reached.is_walked_by(moves_of, walk)

    if step.has_come_back or refused.has(reached.pieces.key_at(step.at)) {
      return reached.route_along(moves_of, position, walk)
    }

    for link in links.from(step.at) { walk.add(link) }
  }

  none
}

// Adds to the pieces breadth first, until it has listed `max_links` links. A piece that has a value
// gets none, since it leads to no cycle.
fn spread<Piece: Key + Copy + Owned>(
  moves_of: pure fn(Piece) -> List<List<Piece>>,
  known: Map<Piece, Value>,
  position: [Piece],
  edit reached: Reached<Piece>,
  max_links: Size,
) -> Links {
  proved require reached.is_from(moves_of, position)
  claim reached.is_from(moves_of, position) and reached.are_links(moves_of, result.all)

  var links = Links {}, at: Size = 0
  while at < reached.pieces.size {
    // Each piece and link so far comes from a real move, so a walk over them is a real route.
    invariant reached.is_from(moves_of, position) and reached.are_links(moves_of, links.all)

    spec piece = reached.pieces.key_at(at)
    room = max_links - links.all.size
    if room > 0 and not known.has(reached.pieces.key_at(at)) {
      for next in first_left(moves_of(reached.pieces.key_at(at)), room) {
        invariant reached.is_from(moves_of, position) and reached.are_links(moves_of, links.all)
        invariant reached.pieces.position(piece) == at

        to = reached.pieces.position(next) else reached.pieces.size
        if to == reached.pieces.size { reached.add(next, from: at) }
        links.all.push(Link { from: at, to })
      }
    }

    links.bounds.push(links.all.size)
    at += 1
  }

  links
}

// The first pieces that the moves leave, up to a limit.
fn first_left<Piece: Key + Copy + Owned>(moves: [List<Piece>], limit: Size) -> List<Piece> {
  claim result.size <= limit and every next in result { leads_to(moves, next) }

  var left = List<Piece>()
  for leaves in moves {
    if left.size == limit { break }
    left.extend(leaves.first_items(limit - left.size))
  }

  left
}
