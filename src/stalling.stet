// Chooses a move for a player who can't win, so that the opponent has time to slip.

import ./cuts
import ./game_heap { GameHeap }
import ./heap_position { HeapMove }

// Stalls in the largest heap that has a move, or the first of several that are as large.
internal fn find(heaps: [GameHeap]) -> HeapMove? {
  var best: HeapMove? = none
  for at, heap in heaps {
    if best is some(move) and heap.size <= heaps[move.at].size { continue }
    best = take_one(at, heap) else first_move(at, heap) else best
  }

  best
}

// The move that takes one counter and doesn't split the rest, if the heap's game allows it.
fn take_one(at: Size, heap: GameHeap) -> HeapMove? {
  if heap.size == 0 { return none }
  leaves = cuts.leaves(heap.size - 1, cut: 0)
  if not heap.game().has_move(heap.size, leaves) { return none }
  HeapMove { at, taken: 1, leaves }
}

// The first move that the heap's game would list, found without listing them.
fn first_move(at: Size, heap: GameHeap) -> HeapMove? {
  for rule in heap.game().rules {
    rest = heap.size - rule.count
    if (rule.may_leave_none and rest == 0) or (rule.may_leave_one and rest > 0) {
      return HeapMove { at, taken: rule.count, leaves: cuts.leaves(rest, cut: 0) }
    }

    if rule.may_leave_two and rest >= 2 {
      return HeapMove { at, taken: rule.count, leaves: cuts.leaves(rest, cut: 1) }
    }
  }

  none
}
