// Generated games that are long enough for the search to forget a visit, and come back to it.

import grundy { Solver, Value }
import ./games

type Rules = List<List<List<Int>>>

// Makes some of the pieces that a move leaves appear only after 40 forced moves.
fn stretched(take rules: Rules, delays: u64) -> Rules {
  var chains = Rules(), choices = delays
  size = rules.size
  for edit moves in rules {
    for edit leaves in moves {
      for edit left in leaves {
        for _ in 0..(if choices & 1 == 0 { 40 } else { 0 }) {
          chains.push([[left]])
          left = size + chains.size - 1
        }

        choices >>= 1
      }
    }
  }

  rules + chains
}

// Gives a value to each piece whose moves all have one, until none is left that can get one. Play
// can go on forever from the rest.
fn plain_values(rules: Rules) -> Map<Int, Value> {
  var values = Map<Int, Value>()
  loop {
    solved_before = values.size
    for piece, moves in rules {
      if not moves.all(leaves => leaves.all(left => values.has(left))) { continue }
      var reached = Set<Value>(), value: Value = 0
      for leaves in moves {
        var total: Value = 0
        for left in leaves { total ^= values[left] }
        reached.add(total)
      }

      while reached.has(value) { value += 1 }
      values[piece] = value
    }

    if values.size == solved_before { return values }
  }
}

fn reachable(rules: Rules, start: Int) -> Set<Int> {
  var seen = Set<Int>(), waiting: List<Int> = [start]
  while waiting.pop() is some(piece) {
    if seen.add(piece) {
      for leaves in rules[piece] { waiting.extend(leaves) }
    }
  }

  seen
}

// Asks one solver about the first few pieces, from the last to the first.
fn expect_plain_answers(rules: Rules, count: Int) {
  expected = plain_values(rules)
  var solver = Solver<Int>.new(games.listed(_, rules))
  for piece in reverse 0..count {
    value = solver.value(piece) catch refusal {
      cycle = refusal.cycle
      expect not expected.has(piece)
      expect reachable(rules, piece).has(cycle[0])
      for at, member in cycle {
        expect rules[member].any(leaves => leaves.has(cycle[(at + 1) % cycle.size]))
      }

      continue
    }

    expect expected.get(piece) == value
  }
}

test "a long game that ends gets the plain values" (sketch: games.Sketch, delays: u64) {
  expect_plain_answers(stretched(games.ending_rules(sketch), delays), sketch.size)
}

test "a long game is only refused for a cycle that play reaches" (
  sketch: games.Sketch,
  delays: u64,
) {
  expect_plain_answers(stretched(games.any_rules(sketch), delays), sketch.size)
}

test "a cycle is found through a piece that was forgotten and started over" {
  // Piece 3 waits for 0 before it goes on to 2, and then 2 and 1 lead to each other.
  expect_plain_answers(stretched([[[]], [[0], [2]], [[0, 1]], [[0], [2]]], delays: 0), count: 4)
}
