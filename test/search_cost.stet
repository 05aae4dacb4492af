// A long search has to forget the moves of pieces that are far behind it, and mustn't list them
// again too often. Neither changes an answer, so these games are solved under limits that only a
// search which does both can meet.

import grundy { Solver }
import tasks { Limits }
import /tests/helpers/checks { confirm }

// A chain's number, and how many moves are left in it.
type Piece = (Int, Int)

// Each piece lists its one move a thousand times.
fn wide_chain(piece: Piece) -> List<List<Piece>> {
  (chain, length) = piece
  if length == 0 { [] } else { List.filled(1000, [(chain, length - 1)].list()) }
}

// Piece (0, n) has n moves, which lead to 5,000 chains. Each is long enough for it to be forgotten.
fn fan_of_chains(piece: Piece) -> List<List<Piece>> {
  match piece {
    (0, moves) => List.filled_by(moves, index => [(index % 5000 + 1, 200)].list())
    (_, 0) => []
    (chain, length) => [[(chain, length - 1)]]
  }
}

// Like Nim, but each length's first move goes to a side piece of its own, so the search has to look
// for a cycle among all of the lengths before it can solve any.
fn nim_with_side_pieces(piece: Piece) -> List<List<Piece>> {
  (1, length) = piece else return []
  List.filled_by(length + 1, taken => [(min(taken, 1), length - taken)].list())
}

fn count_winning_moves(
  limits: Limits,
  take moves_of: fn(Piece) -> List<List<Piece>>,
  piece: Piece,
) -> Size {
  tasks.isolated(limits: limits, () => {
    var solver = Solver<Piece>.new(moves_of)
    solver.winning_moves([piece]).size
  })
}

fn main() {
  // This needs about 3 MB. Holding every piece's moves takes 200 MB.
  in_chain = count_winning_moves(Limits { memory: 8 << 20 }, wide_chain, (1, 5001))
  confirm(in_chain == 1000, "the wide chain")

  // Holding all the links between these pieces would take 100 MB.
  in_nim = count_winning_moves(Limits { memory: 16 << 20 }, nim_with_side_pieces, (1, 5000))
  confirm(in_nim == 1, "Nim with side pieces")

  // This takes under a second. Listing the fan's moves again for each chain takes minutes.
  moves = 1_000_000
  in_fan = count_winning_moves(Limits { cpu: :total(10s) }, fan_of_chains, (0, moves))
  confirm(in_fan == moves, "the fan of chains")
}
