// A heap game's solver, which plays by the listed moves, finds the same values as working from the
// rules does.

import ../heap_game { HeapGame, HeapSize, Rule }
import ../pattern { Pattern }
import ../solver { Solver }
import ../spec/heap_values { is_right, rule_can_leave }
import ../spec/known_values { has_all, is_solved, total }
import ../spec/routes { never_repeats }
import ../spec/rule_moves { allows, are_the_moves }
import ../values { Value }
import ./repetition

// No heap up to this one has more moves than a list can hold. A solver couldn't finish otherwise.
pub spec fn can_list_moves(game: HeapGame, largest: HeapSize) -> Bool {
  every heap in 0..=largest { game.moves(heap) returns _ }
}

pub proof fn solver_matches_values(
  game: HeapGame,
  solver: Solver<HeapSize>,
  values: [Value],
  heap: HeapSize,
) {
  require can_list_moves(game, heap)
  require game.is_played_by(solver), solver.known.has(heap)
  require heap_values.are_right(game.rules, values), heap < values.size
  claim solver.known[heap] == values[heap]

  has_the_right_value(game, solver, heap, n => heap_values.term(values, n))
}

pub proof fn solver_matches_pattern(
  game: HeapGame,
  solver: Solver<HeapSize>,
  pattern: Pattern,
  heap: HeapSize,
) {
  require can_list_moves(game, heap)
  require game.is_played_by(solver), solver.known.has(heap), pattern.is_right_for(game.rules)
  claim solver.known[heap] == pattern.values().at(heap)

  spec values = pattern.values()
  has_the_right_value(game, solver, heap, n => values.at(n))
}

// By induction, since every move leaves smaller heaps.
proof fn has_the_right_value(
  game: HeapGame,
  solver: Solver<HeapSize>,
  heap: HeapSize,
  value_of: fn(Int) -> Value,
) {
  require can_list_moves(game, heap)
  require game.is_played_by(solver), solver.known.has(heap)
  require every n in 0..=heap { is_right(game.rules, n, value_of(n), value_of) }
  decreases heap
  claim solver.known[heap] == value_of(heap)

  prove every smaller, value in solver.known {
    if smaller < heap { value == value_of(smaller) }
  } by {
    if smaller < heap { has_the_right_value(game, solver, smaller, value_of) }
  }

  same_value(game.rules, solver.known, heap, solver.moves_of(heap), value_of)
}

proof fn same_value(
  rules: [Rule],
  known: Map<HeapSize, Value>,
  heap: HeapSize,
  moves: [List<HeapSize>],
  value_of: fn(Int) -> Value,
) {
  require are_the_moves(rules, heap, moves), is_solved(known, heap, moves)
  require is_right(rules, heap, value_of(heap), value_of)
  require every smaller, value in known {
    if smaller < heap { value == value_of(smaller) }
  }

  claim known[heap] == value_of(heap)

  leave_the_same(rules, known, heap, moves, value_of, known[heap])
  leave_the_same(rules, known, heap, moves, value_of, value_of(heap))
}

// A listed move leaves a value exactly when the rules say that some move does.
proof fn leave_the_same(
  rules: [Rule],
  known: Map<HeapSize, Value>,
  heap: HeapSize,
  moves: [List<HeapSize>],
  value_of: fn(Int) -> Value,
  wanted: Value,
) {
  require are_the_moves(rules, heap, moves), every leaves in moves { has_all(known, leaves) }
  require every smaller, value in known {
    if smaller < heap { value == value_of(smaller) }
  }

  claim known_values.can_leave(known, moves, wanted)
    == heap_values.can_leave(rules, heap, wanted, value_of)

  prove every leaves in moves {
    every rule in rules {
      if allows(rule, heap, leaves) { rule_can_leave(rule, heap, total(known, leaves), value_of) }
    }
  }

  prove every rule in rules {
    if rule_can_leave(rule, heap, wanted, value_of) { known_values.can_leave(known, moves, wanted) }
  } by {
    spec rest = heap - rule.count
    if rule.may_leave_none and rest == 0 { is_listed(rules, known, heap, moves, rule, []) }
    if rule.may_leave_one and rest > 0 { is_listed(rules, known, heap, moves, rule, [rest]) }
    if rule.may_leave_two {
      prove every part in 1..rest {
        known_values.can_leave(known, moves, value_of(part) ^ value_of(rest - part))
      } by {
        spec smaller = min(part, rest - part)
        is_listed(rules, known, heap, moves, rule, [smaller, rest - smaller])
      }
    }
  }
}

proof fn is_listed(
  rules: [Rule],
  known: Map<HeapSize, Value>,
  heap: HeapSize,
  moves: [List<HeapSize>],
  rule: Rule,
  leaves: List<HeapSize>,
) {
  require are_the_moves(rules, heap, moves), rules.has(rule), allows(rule, heap, leaves)
  claim moves.has(leaves) and known_values.can_leave(known, moves, total(known, leaves))
}

// Every move leaves smaller heaps.
pub proof fn no_heap_repeats(game: HeapGame, solver: Solver<HeapSize>, heap: HeapSize) {
  require game.is_played_by(solver), can_list_moves(game, heap)
  claim never_repeats(solver.moves_of, heap)

  repetition.falling_never_repeats(solver.moves_of, n => if n <= heap { n } else { -1 }, heap)
}
