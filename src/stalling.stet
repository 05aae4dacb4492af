// Chooses a move for a player who can't win, so that the opponent has time to slip.

import ./cuts
import ./game_heap { GameHeap }
import ./heap_position { HeapMove }
import ./spec/best_stall { is_best, is_better, is_move_of, just_takes_one }
import ./spec/position_moves { is_legal }
import ./spec/rule_moves

// Stalls in the largest heap that has a move, or the first of several that are as large.
internal fn find(heaps: [GameHeap]) -> HeapMove? {
  claim if result is some(move) {
    is_best(heaps, move)
  } else {
    every move: HeapMove { not is_legal(heaps, move) }
  }

  var best: HeapMove? = none
  for at, heap in heaps {
    invariant if best is some(move) { move.at < at and is_legal(heaps, move) }
    invariant every other: HeapMove {
      if other.at < at and is_legal(heaps, other) {
        best is some(move) and (other == move or is_better(heaps, move, other))
      }
    }

    if best is some(move) and heap.size <= heaps[move.at].size { continue }
    best = take_one(at, heap) else first_move(at, heap) else best
  }

  best
}

// The move that takes one counter and doesn't split the rest, if the heap's game allows it.
fn take_one(at: Size, heap: GameHeap) -> HeapMove? {
  claim every move: HeapMove {
    (result == move) == (is_move_of(at, heap, move) and just_takes_one(move))
  }

  if heap.size == 0 { return none }
  leaves = cuts.leaves(heap.size - 1, cut: 0)
  if not heap.game().has_move(heap.size, leaves) { return none }
  HeapMove { at, taken: 1, leaves }
}

// The first move that the heap's game would list, found without listing them.
fn first_move(at: Size, heap: GameHeap) -> HeapMove? {
  claim if result is some(first) { is_move_of(at, heap, first) }
  claim every other: HeapMove {
    if is_move_of(at, heap, other) {
      result is some(first)
        and (other == first or rule_moves.comes_before(first.leaves, other.leaves))
    }
  }

  for rule in heap.game().rules {
    rest = heap.size - rule.count
    if (rule.may_leave_none and rest == 0) or (rule.may_leave_one and rest > 0) {
      return HeapMove { at, taken: rule.count, leaves: cuts.leaves(rest, cut: 0) }
    }

    if rule.may_leave_two and rest >= 2 {
      return HeapMove { at, taken: rule.count, leaves: cuts.leaves(rest, cut: 1) }
    }
  }

  none
}
