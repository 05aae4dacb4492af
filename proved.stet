// This file is only here for its proofs, which are about several calls that a user might make.

import ./grundy { HeapGame, HeapSize, Move, Player, Solver }
import ./src/agreement

fn look_up(piece: Int, rules: Map<Int, List<List<Int>>>) -> List<List<Int>> {
  rules.get(piece) else []
}

// The solver's claims are proved for each function that the package stores in one, so this gives it
// a game whose rules are any table at all.
pub fn solve(rules: Map<Int, List<List<Int>>>, pieces: [Int]) -> (Player, List<Move<Int>>) {
  var solver = Solver<Int>.new(look_up(_, rules))
  (solver.winner(pieces), solver.winning_moves(pieces))
}

// They're only proved for the calls that are made, so this asks the same of any heap game.
pub fn solve_heaps(game: HeapGame, heaps: [HeapSize]) -> (Player, List<Move<HeapSize>>) {
  var solver = game.solver()
  (solver.winner(heaps), solver.winning_moves(heaps))
}

// A heap game's solver never refuses a heap, and gives it the value that `values` lists.
pub fn solver_matches_values(game: HeapGame, count: Size, heap: HeapSize) -> Bool {
  proved require heap < count and agreement.can_list_moves(game, heap)
  claim succeeds and result

  var solver = game.solver()
  proof agreement.no_heap_repeats(game, solver, heap)
  value = solver.value(heap)
  values = game.values(count)
  proof agreement.solver_matches_values(game, solver, values, heap)
  value == values[heap]
}

// A pattern gives every heap the value that the game's solver does.
pub fn solver_matches_pattern(game: HeapGame, max_terms: Size, heap: HeapSize) -> Bool {
  proved require agreement.can_list_moves(game, heap)
  claim succeeds and result

  pattern = game.pattern(max_terms) else return true
  var solver = game.solver()
  proof agreement.no_heap_repeats(game, solver, heap)
  value = solver.value(heap)
  proof agreement.solver_matches_pattern(game, solver, pattern, heap)
  value == pattern.value(heap)
}
