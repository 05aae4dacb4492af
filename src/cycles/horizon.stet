// Keeps the solver's search from going past a cycle that's near a position. That search goes depth
// first, and a few steps down an endless line of play can overflow or fill memory.

import ../spec/routes { is_route, is_route_from, leads_to }
import ../values { Value }
import ./refusals { Refusals }
import ./walk { Walk }

// A distance in moves is near if no more than this many pieces are within it. A game that ends has
// those pieces' moves listed again for nothing, so the limits are small.
table most_pieces(distance: Size) -> Size {
  0..=3  => 20_000
  4..=10 => 1000
  else   => 0
}

// It widens by one whole move at a time, so what it finds doesn't depend on the order of the moves.
// It only does so when the search is about to leave it, which in a game like Nim is never.
internal type Horizon<Piece: Key + Copy + Owned> {
  distance: Size = 0,
  // The pieces within that distance, nearest first, except those that already had a value.
  pieces: Set<Piece> = Set(),
  // For each, the index of a nearer one that leads to it, or none if it's in the position.
  came_from: List<Size?> = [],
  // How many are at less than that distance. There's no cycle among those.
  cleared: Size = 0,
  // Whether it can't widen any more, because no room is left or no piece is farther.
  is_spent: Bool = false,
}

// What a horizon can tell the search about its next piece.
internal type Outlook<Piece: Owned> =
  // No cycle is closer to the position than that piece.
  | clear
  // This route goes round a cycle, or ends at a refused piece.
  | cycle(List<Piece>)
  // The horizon is spent, and has no more to say about any piece.
  | out_of_sight

internal fn Horizon.new() -> Horizon<Piece> { Horizon {} }

// Widens until it has `next`, whose moves the search is about to list.
internal fn Horizon.widen_to(
  edit self,
  moves_of: pure fn(Piece) -> List<List<Piece>>,
  known: Map<Piece, Value>,
  refused: Refusals<Piece>,
  position: [Piece],
  next: Piece,
) -> Outlook<Piece> {
  proved require @is_around(moves_of, position)
  claim @is_around(moves_of, position)
  claim if result is :cycle(route) { is_route_from(moves_of, position, route) }

  if @pieces.is_empty() {
    for piece in position {
      if refused.has(piece) { return :cycle([piece]) }
      if not known.has(piece) and not @pieces.has(piece) { @admit(piece, from: none) }
    }
  }

  while not @is_spent and not @pieces.has(next) {
    if @widen(moves_of, known, refused, position) is some(route) { return :cycle(route) }
  }

  if @is_spent { :out_of_sight } else { :clear }
}

// Looks for a cycle among its pieces, and takes in those that are one move farther. Any cycle has
// to pass through the outermost pieces, so the walk starts from those.
fn Horizon.widen(
  edit self,
  moves_of: pure fn(Piece) -> List<List<Piece>>,
  known: Map<Piece, Value>,
  refused: Refusals<Piece>,
  position: [Piece],
) -> List<Piece>? {
  proved require @is_around(moves_of, position)
  claim @is_around(moves_of, position)
  claim if result is some(route) { is_route_from(moves_of, position, route) }

  inside = @pieces.size
  var walk = Walk.new(@cleared, inside)
  @distance += 1
  while walk.advance() is some(at) {
    invariant @is_around(moves_of, position) and are_steps(moves_of, @pieces, walk.came_from)

    piece = copy @pieces.key_at(at)
    if known.has(piece) { continue }
    for leaves in moves_of(piece) {
      invariant @is_around(moves_of, position) and are_steps(moves_of, @pieces, walk.came_from)
      invariant at < @pieces.size and @pieces.key_at(at) == piece

      for left in leaves {
        invariant @is_around(moves_of, position) and are_steps(moves_of, @pieces, walk.came_from)
        invariant at < @pieces.size and @pieces.key_at(at) == piece

        if @pieces.position(left) is some(to) {
          if to >= inside { continue }
          if walk.is_on_path(to) { return @route_through(moves_of, position, walk, at, left) }
          walk.add_link(at, to)
        } else if refused.has(left) {
          return @route_through(moves_of, position, walk, at, left)
        } else if not @is_spent and not known.has(left) {
          @admit(left, from: at)
        }
      }
    }
  }

  @cleared = inside
  if @pieces.size == inside { @is_spent = true }
  none
}

fn Horizon.admit(edit self, piece: Piece, from: Size?) {
  if @pieces.size < most_pieces(@distance) {
    @pieces.add(piece)
    @came_from.push(from)
  } else {
    @is_spent = true
  }
}

// The route from the position to where the walk started, along its path to `at`, and on to `last`.
fn Horizon.route_through(
  self,
  moves_of: pure fn(Piece) -> List<List<Piece>>,
  position: [Piece],
  walk: Walk,
  at: Size,
  last: Piece,
) -> List<Piece> {
  proved require @is_around(moves_of, position) and are_steps(moves_of, @pieces, walk.came_from)
  proved require at < @pieces.size and leads_to(moves_of(@pieces.key_at(at)), last)
  claim is_route_from(moves_of, position, result)

  var route: List<Piece> = [@pieces.key_at(at), last]
  start = trace_back(moves_of, @pieces, walk.came_from, at, edit route)
  _ = trace_back(moves_of, @pieces, @came_from, start, edit route)
  route
}

// Extends a route backward from its first piece, whose index is `first`, and returns its new one's.
fn trace_back<Piece: Key + Copy + Owned>(
  moves_of: pure fn(Piece) -> List<List<Piece>>,
  pieces: Set<Piece>,
  came_from: [Size?],
  first: Size,
  edit route: List<Piece>,
) -> Size {
  proved require are_steps(moves_of, pieces, came_from) and is_route(moves_of, route)
  proved require first < pieces.size and route.first() == pieces.key_at(first)
  claim result < came_from.size and came_from[result] is none
  claim is_route(moves_of, route) and route.first() == pieces.key_at(result)

  var at = first
  while came_from[at] is some(earlier) {
    route.insert(0, pieces.key_at(earlier))
    at = earlier
  }

  at
}

// Each of its pieces is in the position, or is left by a move of the one that it came from.
internal spec fn Horizon.is_around(
  self,
  moves_of: fn(Piece) -> List<List<Piece>>,
  position: [Piece],
) -> Bool {
  @came_from.size == @pieces.size
    and are_steps(moves_of, @pieces, @came_from)
    and every at, from in @came_from { from is not none or position.has(@pieces.key_at(at)) }
}

spec fn are_steps<Piece: Key + Copy>(
  moves_of: fn(Piece) -> List<List<Piece>>,
  pieces: Set<Piece>,
  came_from: [Size?],
) -> Bool {
  came_from.size <= pieces.size and every to, from in came_from {
    if from is some(at) {
      at < pieces.size and leads_to(moves_of(pieces.key_at(at)), pieces.key_at(to))
    }
  }
}
