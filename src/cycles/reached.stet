// The pieces that a search for cycles has reached from a position, and the routes to them.

import ../spec/routes { is_route, is_route_from, leads_to }
import ./walk { Link, Walk }

internal type Reached<Piece: Key + Copy + Owned> {
  // The nearest come first. A walk knows each one by its index here.
  internal readonly pieces: Set<Piece> = Set(),
  // For each, the index of a nearer one that leads to it, or none if it's in the position.
  came_from: List<Size?> = [],
}

internal fn Reached.new() -> Reached<Piece> { Reached {} }

// Adds a piece, unless it has been reached already.
internal fn Reached.add(edit self, piece: Piece, from: Size?) {
  if @pieces.add(piece) { @came_from.push(from) }
}

// The route from the position to where the walk's path starts, and then along that path.
internal fn Reached.route_along(
  self,
  moves_of: pure fn(Piece) -> List<List<Piece>>,
  position: [Piece],
  walk: Walk,
) -> List<Piece> {
  proved require @is_from(moves_of, position) and @is_walked_by(moves_of, walk)
  proved require not walk.path.is_empty()
  claim is_route_from(moves_of, position, result) and ends_with_path(@pieces, result, walk.path)

  var route = walk.path.map(at => copy @pieces.key_at(at)), first = walk.path[0]
  while @came_from[first] is some(nearer) {
    invariant is_route(moves_of, route) and ends_with_path(@pieces, route, walk.path)
    invariant first < @pieces.size and route.first() == @pieces.key_at(first)

    route.insert(0, @pieces.key_at(nearer))
    first = nearer
  }

  route
}

// Each piece is in the position, or is left by a move of the one that it came from.
internal spec fn Reached.is_from(
  self,
  moves_of: fn(Piece) -> List<List<Piece>>,
  position: [Piece],
) -> Bool {
  @came_from.size == @pieces.size and every at, nearer in @came_from {
    if nearer is some(from) {
      @is_link(moves_of, from, at)
    } else {
      position.has(@pieces.key_at(at))
    }
  }
}

// The walk is over some of these pieces, and each link that it was given is one of the game's.
internal spec fn Reached.is_walked_by(
  self,
  moves_of: fn(Piece) -> List<List<Piece>>,
  walk: Walk,
) -> Bool {
  walk.piece_count() <= @pieces.size and @are_links(moves_of, walk.given)
}

internal spec fn Reached.are_links(
  self,
  moves_of: fn(Piece) -> List<List<Piece>>,
  links: [Link],
) -> Bool {
  every link in links {
    if link.from is some(from) { @is_link(moves_of, from, link.to) }
  }
}

spec fn Reached.is_link(
  self,
  moves_of: fn(Piece) -> List<List<Piece>>,
  from: Size,
  to: Size,
) -> Bool {
  from < @pieces.size
    and to < @pieces.size
    and leads_to(moves_of(@pieces.key_at(from)), @pieces.key_at(to))
}

spec fn ends_with_path<Piece: Key + Copy>(
  pieces: Set<Piece>,
  route: [Piece],
  path: [Size],
) -> Bool {
  route.size >= path.size and every i, at in path {
    at < pieces.size and route[route.size - path.size + i] == pieces.key_at(at)
  }
}
