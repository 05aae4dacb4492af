// A position of one game's heaps has the same value and winning moves as that game's solver gives.

import ../game_heap { GameHeap }
import ../heap_game { HeapSize }
import ../heap_position { HeapMove, HeapPosition }
import ../pattern { Pattern }
import ../solver { Move, Solver }
import ../spec/known_values { has_all, is_zero, replaced }
import ../spec/position_moves { are_in_order, wins }
import ../spec/position_values { after, total }
import ../spec/routes { never_repeats }
import ../spec/rule_moves
import ../spec/winning_list { all_winning }
import ./list_is_right
import ./values_agree { can_list_moves }

// The heaps have these sizes and this pattern, and a solver could list their moves.
pub spec fn are_heaps_of(heaps: [GameHeap], pattern: Pattern, sizes: [HeapSize]) -> Bool {
  heaps.size == sizes.size and every at, heap in heaps {
    heap.size == sizes[at]
      and heap.pattern.value == pattern
      and can_list_moves(pattern.game, heap.size)
  }
}

pub proof fn none_repeats(
  solver: Solver<HeapSize>,
  heaps: [GameHeap],
  pattern: Pattern,
  sizes: [HeapSize],
) {
  require are_heaps_of(heaps, pattern, sizes), pattern.game.is_played_by(solver)
  claim every size in sizes { never_repeats(solver.moves_of, size) } by {
    values_agree.no_heap_repeats(pattern.game, solver, size)
  }
}

pub proof fn same_total(
  solver: Solver<HeapSize>,
  heaps: [GameHeap],
  pattern: Pattern,
  sizes: [HeapSize],
) {
  require are_heaps_of(heaps, pattern, sizes),
    pattern.game.is_played_by(solver),
    has_all(solver.known, sizes)
  decreases sizes.size
  claim total(heaps) == known_values.total(solver.known, sizes)

  if sizes.last() is some(last) {
    same_total(solver, heaps[..heaps.size - 1], pattern, sizes[..sizes.size - 1])
    values_agree.solver_matches_pattern(pattern.game, solver, pattern, last)
  }
}

// A solver's move, as a position would give it. No legal move takes a count that needs the 0.
pub spec fn as_heap_move(sizes: [HeapSize], move: Move<HeapSize>) -> HeapMove {
  taken = (sizes.get(move.at) else 0) - move.leaves.sum()
  HeapMove {
    at: move.at,
    taken: if 0 <= taken <= Int.max_value() { taken } else { 0 },
    leaves: move.leaves,
  }
}

// What's required of the moves is what `Solver.winning_moves` claims.
pub proof fn same_winning_moves(
  solver: Solver<HeapSize>,
  position: HeapPosition,
  pattern: Pattern,
  sizes: [HeapSize],
  moves: [Move<HeapSize>],
) {
  require are_heaps_of(position.heaps, pattern, sizes),
    pattern.game.is_played_by(solver),
    has_all(solver.known, sizes)
  require every move in moves {
    move.at < sizes.size
      and solver.moves_of(sizes[move.at]).get(move.choice) == move.leaves
      and is_zero(solver.known, replaced(sizes, move.at, move.leaves))
  }

  require every at, size in sizes {
    every choice, leaves in solver.moves_of(size) {
      if known_values.total(solver.known, replaced(sizes, at, leaves)) == 0 {
        any move in moves { move.at == at and move.choice == choice }
      }
    }
  }

  require every later, b in moves {
    every a in moves[..later] { (a.at, a.choice) < (b.at, b.choice) }
  }

  spec converted = moves.map(move => as_heap_move(sizes, move))
  claim converted == all_winning(position)

  prove every size in sizes {
    rule_moves.are_the_moves(pattern.game.rules, size, solver.moves_of(size))
      and rule_moves.are_in_order(solver.moves_of(size))
  }

  prove every move in moves { wins(position.heaps, as_heap_move(sizes, move)) } by {
    same_total_after(solver, position.heaps, pattern, sizes, move.at, move.leaves)
  }

  list_is_right.is_the_winning_moves(position)
  prove every move in all_winning(position) { converted.has(move) } by {
    same_total_after(solver, position.heaps, pattern, sizes, move.at, move.leaves)
  }

  prove are_in_order(converted)
  same_members(converted, all_winning(position))
}

proof fn same_total_after(
  solver: Solver<HeapSize>,
  heaps: [GameHeap],
  pattern: Pattern,
  sizes: [HeapSize],
  at: Size,
  leaves: List<HeapSize>,
) {
  require are_heaps_of(heaps, pattern, sizes),
    pattern.game.is_played_by(solver),
    has_all(solver.known, sizes)
  require at < sizes.size, solver.moves_of(sizes[at]).has(leaves)
  claim total(after(heaps, at, leaves))
    == known_values.total(solver.known, replaced(sizes, at, leaves))

  prove rule_moves.is_legal(pattern.game.rules, sizes[at], leaves)

  same_total(solver, after(heaps, at, leaves), pattern, replaced(sizes, at, leaves))
}

// There's only one way to put some moves in order.
proof fn same_members(a: [HeapMove], b: [HeapMove]) {
  require are_in_order(a),
    are_in_order(b),
    every move in a { b.has(move) },
    every move in b { a.has(move) }
  decreases a.size
  claim a == b

  if a.size > 0 or b.size > 0 {
    prove a[0] == b[0]  // Otherwise each would come before the other.
    same_members(a[1..], b[1..])
  }
}
