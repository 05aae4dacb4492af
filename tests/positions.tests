import grundy { GameHeap, HeapGame, HeapMove, HeapPosition, HeapSize, Solver, TooManyMoves }
import ./helpers/heaps {
  PositionSketch, heaps_of, largest, position_of, three_games, two_digit_patterns,
}

test "a position gives its heaps in order, each with its size and game" {
  heaps = three_games().heaps
  expect heaps.map(heap => heap.size) == [1_000_000_000, 7, 1_000_000_000_000]
  expect heaps[0].game() == HeapGame.subtraction([1, 3, 4])
  expect heaps[1].game() == HeapGame.octal("0.137")
  expect heaps[2].game() == HeapGame.octal("0.77")
}

test "each heap gets its value from its own game" {
  position = three_games()
  expect position.combined_value() == 2 and position.winner() == :first
  expect position.winning_move_count() == 250_000_000_003
}

test "with no heaps, the second player wins" {
  position = HeapPosition.new([])
  expect position.combined_value() == 0 and position.winner() == :second
  expect position.winning_move_count() == 0
  expect position.winning_moves(each(0, 1), each(0, 1, largest)).is_empty()
}

fn value_and_count(code: Text, sizes: [HeapSize]) -> (Int, Int) {
  position = heaps_of(code, sizes)
  (position.combined_value(), position.winning_move_count())
}

test value_and_count {
  "0.333", [0, 1_000_000_000_001]    => (1, 1)
  "0.77", [1_000_000_000_000]        => (1, 83_333_333_338)
  "0.77", [1_000_000_000_000, 5]     => (5, 3)
  "0.77", [largest]                  => (2, 3_843_071_682_022_823_239)
  "0.77", [largest, largest]         => (0, 0)
  "4.3", [1_000_000_000_000_000_000] => (2, 500_000_000_000_000_000)
}

test "a count that doesn't fit fails, and the other questions are still answered" {
  position = heaps_of("0.77", [largest, largest, largest])
  expect position.winning_move_count() fails TooManyMoves {}
  expect position.combined_value() == 2 and position.winner() == :first
}

test "a count that doesn't fit says so" {
  expect heaps_of("0.77", [largest, largest, largest]).winning_move_count() fails reason
    and "{reason}" == "there are too many winning moves to count in an Int"
}

// In the game 4.0, a heap of 2n has value 1, and each of its n splits leaves zero.
test "a count fits up to the largest Int, and no further" {
  expect heaps_of("4.0", [largest - 1, largest - 1, 2]).winning_move_count() == largest
  expect heaps_of("4.0", [largest - 1, largest - 1, 4]).winning_move_count() fails TooManyMoves {}
}

// A solver's piece: the index of a game, and the size of a heap in it.
type Piece = (Size, HeapSize)

fn moves_in(piece: Piece, rules: [HeapGame]) -> List<List<Piece>> {
  (game, size) = piece
  rules[game].moves(size).map(leaves => leaves.map(left => (game, left)))
}

fn expect_a_solvers_answers(position: HeapPosition, page_size: Int) {
  var rules = List<HeapGame>(), pieces = List<Piece>()
  for at, heap in position.heaps {
    rules.push(heap.game())
    pieces.push((at, heap.size))
  }

  var solver = Solver<Piece>.new(moves_in(_, rules))
  expect position.combined_value() == solver.combined_value(pieces)
  expect position.winner() == solver.winner(pieces)

  moves = solver.winning_moves(pieces).map(move => {
    leaves: List<HeapSize> = move.leaves.map(piece => piece.1)
    HeapMove { at: move.at, taken: pieces[move.at].1 - leaves.sum(), leaves }
  })

  expect position.winning_move_count() == moves.size
  expect position.winning_moves(0, largest) == moves
  for skip in 0..moves.size + 2 {
    expect position.winning_moves(skip, page_size)
      == moves[min(skip, moves.size)..].first_items(page_size)
  }

  for move in moves {
    expect position.after(move.at, move.leaves).combined_value() == 0
  }
}

test "a position of several games agrees with a solver" (sketch: PositionSketch, page_size: u8) {
  expect_a_solvers_answers(position_of(sketch), page_size % 8)
}

// The second heap plays like Nim, so that the first has to leave each small value in turn.
test "every two-digit game with a pattern agrees with a solver" {
  for pattern in two_digit_patterns() {
    for other in heaps_of("0.333", [0, 1, 2, 3]).heaps {
      for size in [0, 1, 2, 3, 4, 5, 2 * pattern.start + 5 * pattern.period + 3] {
        expect_a_solvers_answers(HeapPosition.new([GameHeap(pattern, size), other]), 2)
      }
    }
  }
}
