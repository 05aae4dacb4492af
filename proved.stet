// This file is only here for its proofs. The solver's claims are proved for each function that the
// package stores in one, so this gives it a game whose rules are any table at all.

import ./grundy { Move, Player, Solver }

fn look_up(piece: Int, rules: Map<Int, List<List<Int>>>) -> List<List<Int>> {
  rules.get(piece) else []
}

pub fn solve(rules: Map<Int, List<List<Int>>>, pieces: [Int]) -> (Player, List<Move<Int>>) {
  var solver = Solver<Int>.new(look_up(_, rules))
  (solver.winner(pieces), solver.winning_moves(pieces))
}
