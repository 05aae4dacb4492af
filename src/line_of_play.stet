// The pieces that the solver's search is waiting on. It stands in for the call stack, since a game
// can last for millions of moves.
//
// Holding the moves of every piece on a long line takes gigabytes. So a piece's visit is forgotten
// when the search is far past it, and starts over when the search gets back.

import ./lemmas/piece_totals
import ./spec/known_values { is_solved, is_value_of, only_grew }
import ./spec/routes { is_route, leads_to }
import ./values { Value }
import ./visit { Outcome, Visit, stays_right }

// How many moves past a piece the search has to be before it forgets that visit.
const recent_visits = 32

type Progress<Piece: Key + Copy + Owned> = visiting(Visit<Piece>) | forgotten

// Each piece is left by a move of the one before.
internal type LineOfPlay<Piece: Key + Copy + Owned> {
  internal readonly pieces: Map<Piece, Progress<Piece>> = Map(),
  // This many of the first pieces have been forgotten once. That never happens again, or a piece
  // with many moves could have them all listed again for each of them.
  forgotten_count: Size = 0,
}

internal fn LineOfPlay.new() -> LineOfPlay<Piece> { LineOfPlay {} }

internal fn LineOfPlay.last(self) -> read Piece { @pieces.key_at(@pieces.size - 1) }

// Starts a visit to a new piece, and forgets the one that's now far behind. Only the claims use
// `known`.
internal inline fn LineOfPlay.push(
  edit self,
  moves_of: pure fn(Piece) -> List<List<Piece>>,
  known: Map<Piece, Value>,
  piece: Piece,
) {
  proved require @is_right(moves_of, known) and not known.has(piece) and not @pieces.has(piece)
  proved require @pieces.is_empty() or leads_to(moves_of(@last()), piece)
  claim @is_right(moves_of, known) and identical(@pieces.keys(), (old @pieces).keys() + [piece])

  if @pieces.size - @forgotten_count > recent_visits {
    @pieces.value_at(@forgotten_count) = :forgotten
    @forgotten_count += 1
  }

  @pieces[piece] = :visiting(Visit { moves: moves_of(piece) })
}

// Goes on with the last piece's visit, as far as the known values allow.
internal fn LineOfPlay.advance(
  edit self,
  moves_of: pure fn(Piece) -> List<List<Piece>>,
  known: Map<Piece, Value>,
) -> Outcome<Piece> {
  proved require not @pieces.is_empty() and @is_right(moves_of, known)
  claim @is_right(moves_of, known) and identical(@pieces.keys(), (old @pieces).keys())
  claim match result {
    :waits_for(next) => not known.has(next) and leads_to(moves_of(@last()), next)
    :has_value(value) => is_value_of(known, moves_of(@last()), value)
  }

  last = @pieces.size - 1
  if @pieces.value_at(last) is :forgotten {
    @pieces.value_at(last) = :visiting(Visit { moves: moves_of(@last()) })
  }

  match edit @pieces.value_at(last) {
    :visiting(visit) => visit.advance(known)
    :forgotten => never
  }
}

// Records the last piece's value, and takes that piece off the line.
internal fn LineOfPlay.finish_last(
  edit self,
  moves_of: pure fn(Piece) -> List<List<Piece>>,
  edit known: Map<Piece, Value>,
  value: Value,
) {
  proved require not @pieces.is_empty() and @is_right(moves_of, known)
  proved require is_value_of(known, moves_of(@last()), value)
  proved require every piece, _ in known { is_solved(known, piece, moves_of(piece)) }
  claim every piece, _ in known { is_solved(known, piece, moves_of(piece)) }
  claim only_grew(old known, known) and known.has((old self).last())
  claim @is_right(moves_of, known) and @pieces.keys() + [(old self).last()] == (old @pieces).keys()

  spec before = known
  last = copy @last()
  known[last] = value
  @pieces.swap_remove(last)
  @forgotten_count = min(@forgotten_count, @pieces.size)

  // The piece is new, so no other value changes.
  prove only_grew(before, known)
  proof piece_totals.becomes_solved(before, known, last, moves_of(last), value)
  prove every piece, _ in before { is_solved(known, piece, moves_of(piece)) } by {
    piece_totals.stays_solved(before, known, piece, moves_of(piece))
  }

  // Nor does anything that the other visits have combined so far.
  prove every piece, progress in @pieces { progress.is_right(moves_of(piece), known) } by {
    if progress is :visiting(visit) { stays_right(before, known, visit) }
  }
}

// The line's pieces, and then one that the last of them leads to.
internal fn LineOfPlay.route_to(
  self,
  moves_of: pure fn(Piece) -> List<List<Piece>>,
  next: Piece,
) -> List<Piece> {
  proved require not @pieces.is_empty() and @is_a_route(moves_of)
  proved require leads_to(moves_of(@last()), next)
  claim is_route(moves_of, result) and result.size > 1
  claim identical(result[0], @pieces.key_at(0)) and identical(result[result.size - 1], next)
  claim if @pieces.has(next) { result[..result.size - 1].has(next) }

  @pieces.keys() + [next]
}

// It's a route, none of its pieces has a value, and each visit agrees with the known values.
internal spec fn LineOfPlay.is_right(
  self,
  moves_of: fn(Piece) -> List<List<Piece>>,
  known: Map<Piece, Value>,
) -> Bool {
  @is_a_route(moves_of) and every piece, progress in @pieces {
    not known.has(piece) and progress.is_right(moves_of(piece), known)
  }
}

spec fn LineOfPlay.is_a_route(self, moves_of: fn(Piece) -> List<List<Piece>>) -> Bool {
  every i in 1..@pieces.size { leads_to(moves_of(@pieces.key_at(i - 1)), @pieces.key_at(i)) }
}

spec fn Progress.is_right(self, moves: [List<Piece>], known: Map<Piece, Value>) -> Bool {
  match self {
    :visiting(visit) => visit.moves == moves and visit.is_right(known)
    :forgotten => true
  }
}
