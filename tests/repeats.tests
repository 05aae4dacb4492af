import grundy { Repeats, Solver }
import ./helpers/games { Rules }
import ./helpers/models { is_reachable_cycle }

fn solver_for(rules: Rules) -> Solver<Int> { Solver<Int>.new(games.listed(_, rules)) }

test "a pass is refused" {
  var solver = solver_for([[[], [0]]])
  expect solver.value(0) fails Repeats { cycle: [0] }
}

test "a piece that comes back beside another is refused" {
  var solver = solver_for([[], [[0, 1]]])
  expect solver.value(1) fails Repeats { cycle: [1] }
}

test "a piece that's reached in two ways, or left twice, doesn't repeat" {
  var solver = solver_for([[[1], [2], [3, 3]], [[3]], [[3]], [[]]])
  expect solver.value(0) == 1
}

test "a refusal names just the cycle, and the solver still works afterward" {
  var solver = solver_for([[[3], [1]], [[2]], [[3], [1]], [[]]])
  expect solver.value(0) fails Repeats { cycle: [1, 2] }
  expect solver.value(3) == 1
  expect solver.value(0) fails Repeats { cycle: [1, 2] }
  expect solver.value(2) fails Repeats { cycle: [1, 2] }
}

test "a long cycle is named in full" {
  var solver = solver_for(List.filled_by(500, piece => [[(piece + 1) % 500].list()].list()))
  ring = List.filled_by(500, piece => piece)
  expect solver.value(0) fails Repeats { cycle } and cycle == ring
}

expect "{Repeats<Int> { cycle: [1, 2] }}" == "the game can repeat: a piece comes back after 2 moves"

// Whether play can follow one piece and its remains for this many moves.
fn can_last(rules: Rules, piece: Int, turns: Int) -> Bool {
  turns == 0 or rules[piece].any(leaves => leaves.any(next => can_last(rules, next, turns - 1)))
}

test "a piece is refused exactly when play can go on forever" (sketch: games.Sketch) {
  rules = games.any_rules(sketch)
  var solver = solver_for(rules)
  for piece in 0..rules.size {
    is_endless = can_last(rules, piece, rules.size)
    _ = solver.value(piece) catch refusal {
      expect is_endless and is_reachable_cycle(rules, [piece], refusal.cycle)
      continue
    }

    expect not is_endless
  }
}

// Add a counter to a heap, or take one away.
fn add_or_take(heap: Int) -> List<List<Int>> {
  if heap > 100_000 { panic("the search would go on until memory is gone") }
  if heap == 0 { [] } else { [[heap + 1], [heap - 1]] }
}

test "a game that can repeat is refused, though its first move always makes a new piece" {
  var solver = Solver<Int>.new(add_or_take)
  expect solver.value(3) fails Repeats { cycle: [a, b] } and (a - b).abs() == 1
}
