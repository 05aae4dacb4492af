// Slow, plain ways to work out what a solver should say. They share no code with the package.

import grundy { Value }
import ./checks { is_cycle }
import ./games { Rules }

// Gives a value to each piece whose moves all have one, until none is left that can get one. Play
// can go on forever from the rest.
pub fn plain_values(rules: Rules) -> Map<Int, Value> {
  var values = Map<Int, Value>()
  loop {
    solved_before = values.size
    for piece, moves in rules {
      if not moves.all(leaves => leaves.all(left => values.has(left))) { continue }
      var reached = Set<Value>(), value: Value = 0
      for leaves in moves {
        var total: Value = 0
        for left in leaves { total ^= values[left] }
        reached.add(total)
      }

      while reached.has(value) { value += 1 }
      values[piece] = value
    }

    if values.size == solved_before { return values }
  }
}

fn reachable(rules: Rules, start: Int) -> Set<Int> {
  var seen = Set<Int>(), waiting: List<Int> = [start]
  while waiting.pop() is some(piece) {
    if seen.add(piece) {
      for leaves in rules[piece] { waiting.extend(leaves) }
    }
  }

  seen
}

pub fn is_reachable_cycle(rules: Rules, position: [Int], cycle: [Int]) -> Bool {
  is_cycle(piece => rules[piece], cycle)
    and position.any(piece => reachable(rules, piece).has(cycle[0]))
}
