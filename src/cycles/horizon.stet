// Keeps the solver's search from going past a cycle that's near a position. That search goes depth
// first, and a few steps down an endless line of play can overflow or fill memory.

import ../spec/routes { leads_to }
import ../values { Value }
import ./reached { Reached }
import ./refusals { Refusals, shows_a_cycle }
import ./walk { Link, Walk }

// A distance in moves is near if no more than this many pieces are within it. A game that ends has
// those pieces' moves listed again for nothing, so the limits are small.
table most_pieces(distance: Size) -> Size {
  0..=3  => 20_000
  4..=10 => 1000
  else   => 0
}

// It widens by one whole move at a time, so what it finds doesn't depend on the order of the moves.
// It only does so when the search is about to leave it, which in a game like Nim is never.
internal type Horizon<Piece: Key + Copy + Owned> {
  distance: Size = 0,
  // The pieces within that distance, except those that already had a value.
  reached: Reached<Piece>,
  // How many are at less than that distance. There's no cycle among those.
  cleared: Size = 0,
  // Whether it can't widen any more, because no room is left or no piece is farther.
  is_spent: Bool = false,
}

// What a horizon can tell the search about its next piece.
internal type Outlook<Piece: Owned> =
  // No cycle is closer to the position than that piece.
  | clear
  // This route goes round a cycle, or ends at a refused piece.
  | cycle(List<Piece>)
  // The horizon is spent, and has no more to say about any piece.
  | out_of_sight

internal fn Horizon.new() -> Horizon<Piece> { Horizon { reached: Reached.new() } }

// Widens until it has `next`, whose moves the search is about to list.
internal inline fn Horizon.widen_to(
  edit self,
  moves_of: pure fn(Piece) -> List<List<Piece>>,
  known: Map<Piece, Value>,
  refused: Refusals<Piece>,
  position: [Piece],
  next: Piece,
) -> Outlook<Piece> {
  proved require @is_around(moves_of, position)
  claim @is_around(moves_of, position)
  claim if result is :cycle(route) { shows_a_cycle(moves_of, refused, position, route) }

  if @reached.pieces.is_empty() {
    for piece in position {
      if refused.has(piece) { return :cycle([piece]) }
      if not @reached.pieces.has(piece) { @take_in(known, piece, from: none) }
    }
  }

  while not @is_spent and not @reached.pieces.has(next) {
    if @widen(moves_of, known, refused, position) is some(route) { return :cycle(route) }
  }

  if @is_spent { :out_of_sight } else { :clear }
}

// Moves out by one move, unless there's a cycle among the pieces that it has. Listing a piece's
// moves is the main cost, so one listing serves both `hunt` and `take_in`.
fn Horizon.widen(
  edit self,
  moves_of: pure fn(Piece) -> List<List<Piece>>,
  known: Map<Piece, Value>,
  refused: Refusals<Piece>,
  position: [Piece],
) -> List<Piece>? {
  proved require @is_around(moves_of, position)
  claim @is_around(moves_of, position)
  claim if result is some(route) { shows_a_cycle(moves_of, refused, position, route) }

  // Any cycle has to pass through the outermost pieces, so the walk starts from those.
  inside = @reached.pieces.size
  var walk = Walk.new(inside)
  for start in @cleared..inside { walk.add(Link { from: none, to: start }) }

  @distance += 1
  while walk.advance() is some(step) {
    invariant @is_around(moves_of, position) and @reached.is_walked_by(moves_of, walk)

    spec piece = @reached.pieces.key_at(step.at)
    if known.has(@reached.pieces.key_at(step.at)) { continue }
    for leaves in moves_of(@reached.pieces.key_at(step.at)) {
      invariant @is_around(moves_of, position) and @reached.is_walked_by(moves_of, walk)
      invariant walk.path.last() == step.at and @reached.pieces.position(piece) == step.at

      for left in leaves {
        invariant @is_around(moves_of, position) and @reached.is_walked_by(moves_of, walk)
        invariant walk.path.last() == step.at and @reached.pieces.position(piece) == step.at

        match hunt(refused, @reached, edit walk, left, from: step.at) {
          :ends_the_route => return @route_to(moves_of, refused, position, walk, left)
          :outside => @take_in(known, left, from: step.at)
          :inside => {}
        }
      }
    }
  }

  @cleared = inside
  if @reached.pieces.size == inside { @is_spent = true }
  none
}

// Where a piece lies. It ends the route if it's on the walk's path, or was refused.
type Find = ends_the_route | inside | outside

// Looks at one piece that's left by a move of `from`, and gives the walk a link to it if need be.
inline fn hunt<Piece: Key + Copy + Owned>(
  refused: Refusals<Piece>,
  reached: Reached<Piece>,
  edit walk: Walk,
  left: Piece,
  from: Size,
) -> Find {
  to = reached.pieces.position(left) else {
    return if refused.has(left) { :ends_the_route } else { :outside }
  }

  // One that was taken in after this walk began is left for the next.
  if to >= walk.piece_count() { return :inside }
  if walk.is_on_path(to) { return :ends_the_route }
  walk.add(Link { from, to })
  :inside
}

// Adds a new piece, unless it has a value. The horizon is spent as soon as one doesn't fit.
inline fn Horizon.take_in(edit self, known: Map<Piece, Value>, piece: Piece, from: Size?) {
  if @is_spent or known.has(piece) { return }
  if @reached.pieces.size < most_pieces(@distance) {
    @reached.add(piece, from)
  } else {
    @is_spent = true
  }
}

// The route from the position along the walk's path, and on to the piece that ends it.
fn Horizon.route_to(
  self,
  moves_of: pure fn(Piece) -> List<List<Piece>>,
  refused: Refusals<Piece>,
  position: [Piece],
  walk: Walk,
  last: Piece,
) -> List<Piece> {
  proved require @is_around(moves_of, position) and @reached.is_walked_by(moves_of, walk)
  proved require walk.path.last() is some(at)
    and leads_to(moves_of(@reached.pieces.key_at(at)), last)
  proved require refused.has(last)
    or (@reached.pieces.position(last) is some(at) and walk.path.has(at))
  claim shows_a_cycle(moves_of, refused, position, result)

  @reached.route_along(moves_of, position, walk) + [last]
}

internal spec fn Horizon.is_around(
  self,
  moves_of: fn(Piece) -> List<List<Piece>>,
  position: [Piece],
) -> Bool {
  @reached.is_from(moves_of, position)
}
