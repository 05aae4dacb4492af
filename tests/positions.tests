import grundy { HeapGame, HeapPosition, HeapSize, Solver }
import ./games { heaps_of, three_games }

test "a position gives its heaps in order, each with its size and game" {
  heaps = three_games().heaps
  expect heaps.map(heap => heap.size) == [1_000_000_000, 7, 1_000_000_000_000]
  expect heaps[0].game() == HeapGame.subtraction([1, 3, 4])
  expect heaps[1].game() == HeapGame.octal("0.137")
  expect heaps[2].game() == HeapGame.octal("0.77")
}

test "each heap gets its value from its own game" {
  position = three_games()
  expect position.combined_value() == 2 and position.winner() == :first
}

test "with no heaps, the second player wins" {
  position = HeapPosition.new([])
  expect position.combined_value() == 0 and position.winner() == :second
}

// A solver's piece: the index of a game, and the size of a heap in it.
type Piece = (Size, HeapSize)

fn moves_in(piece: Piece, rules: [HeapGame]) -> List<List<Piece>> {
  (game, size) = piece
  rules[game].moves(size).map(leaves => leaves.map(left => (game, left)))
}

test "a position of several games agrees with a solver" (sketch: games.PositionSketch) {
  position = games.position_of(sketch)
  var rules = List<HeapGame>(), pieces = List<Piece>()
  for at, heap in position.heaps {
    rules.push(heap.game())
    pieces.push((at, heap.size))
  }

  var solver = Solver<Piece>.new(moves_in(_, rules))
  expect position.combined_value() == solver.combined_value(pieces)
  expect position.winner() == solver.winner(pieces)
}
