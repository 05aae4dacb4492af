// Runs games that are too large for the ordinary tests.

import grundy { HeapGame, HeapSize }

fn confirm(is_true: Bool, what: Str) {
  if not is_true { panic("wrong answer for {what}") }
}

fn main() {
  var long_game = HeapGame.subtraction([1, 2, 3]).solver()
  confirm(long_game.value(1_000_001) == 1, "a game of a million moves")

  kayles = HeapGame.octal("0.77")
  var solver = kayles.solver()
  confirm(kayles.pattern(200)?.value(3000) == solver.value(3000), "a Kayles row of 3,000")

  // Only one row of 20 is left when the equal pairs cancel, and each row has that row's moves.
  rows = List.filled(100_001, HeapSize(20))
  moves_per_row = solver.winning_moves([20]).size
  confirm(solver.winning_moves(rows).size == rows.size * moves_per_row, "100,001 rows")

  one_take = HeapGame.subtraction([1_000_000]).pattern(10_000_000)
  confirm(one_take?.start == 0 and one_take?.period == 2_000_000, "a take of a million")

  // Gangolli and Plambeck published this pattern in 1989.
  late = HeapGame.octal("0.127").pattern(100_000)
  confirm(late?.start == 46_578 and late?.period == 4, "the game 0.127")
}
