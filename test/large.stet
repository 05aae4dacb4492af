// Runs games that are too large for the ordinary tests.

import grundy { HeapGame, HeapSize, Solver }
import /tests/helpers/checks { confirm }

// Double the heap or add a counter, without passing a million.
fn double_or_add(heap: HeapSize) -> List<List<HeapSize>> {
  [heap * 2, heap + 1].filter(next => next <= 1_000_000).map(next => [HeapSize(next)].list())
}

fn main() {
  var growing = Solver<HeapSize>.new(double_or_add)
  first_values = List.filled_by(8, index => growing.value(index + 1))
  confirm(first_values == [0, 1, 0, 2, 0, 2, 0, 1], "a game that grows quickly but ends")

  var long_game = HeapGame.subtraction([1, 2, 3]).solver()
  confirm(long_game.value(1_000_001) == 1, "a game of a million moves")

  kayles = HeapGame.octal("0.77")
  var solver = kayles.solver()
  confirm(kayles.pattern(200)?.value(3000) == solver.value(3000), "a Kayles row of 3,000")

  // Only one row of 20 is left when the equal pairs cancel, and each row has that row's moves.
  rows = List.filled(100_001, HeapSize(20))
  moves_per_row = solver.winning_moves([20]).size
  confirm(solver.winning_moves(rows).size == rows.size * moves_per_row, "100,001 rows")

  one_take = HeapGame.subtraction([1_000_000]).pattern(10_000_000)
  confirm(one_take?.start == 0 and one_take?.period == 2_000_000, "a take of a million")

  // Gangolli and Plambeck published this pattern in 1989.
  late = HeapGame.octal("0.127").pattern(100_000)
  confirm(late?.start == 46_578 and late?.period == 4, "the game 0.127")
}
