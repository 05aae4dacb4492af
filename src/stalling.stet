// Chooses a move for a player who can't win, so that the opponent has time to slip.

import ./cuts
import ./game_heap { GameHeap }
import ./heap_position { HeapMove }
import ./spec/best_stall { is_best, is_better, just_takes_one }
import ./spec/position_moves { is_legal }
import ./spec/rule_moves

// Stalls in the largest heap that has a move, or the first of several that are as large.
internal fn find(heaps: [GameHeap]) -> HeapMove? {
  claim if result is some(move) {
    is_best(heaps, move)
  } else {
    every move: HeapMove { not is_legal(heaps, move) }
  }

  var best: HeapMove? = none
  for at, heap in heaps {
    invariant if best is some(move) { move.at < at and is_legal(heaps, move) }
    invariant every other: HeapMove {
      if other.at < at and is_legal(heaps, other) {
        best is some(move) and (other == move or is_better(heaps, move, other))
      }
    }

    if best is some(move) and heap.size <= heaps[move.at].size { continue }
    best = take_one(heaps, at) else first_move(heaps, at) else best
  }

  best
}

// The move that takes one counter and doesn't split the rest, if the heap's game allows it.
fn take_one(heaps: [GameHeap], at: Size) -> HeapMove? {
  claim every move: HeapMove {
    (result == move) == (move.at == at and is_legal(heaps, move) and just_takes_one(move))
  }

  heap = heaps[at]
  if heap.size == 0 { return none }
  leaves = cuts.leaves(heap.size - 1, cut: 0)
  if not heap.game().has_move(heap.size, leaves) { return none }
  HeapMove { at, taken: 1, leaves }
}

// The first move that the heap's game would list, found without listing them.
fn first_move(heaps: [GameHeap], at: Size) -> HeapMove? {
  claim if result is some(first) { first.at == at and is_legal(heaps, first) }
  claim every other: HeapMove {
    if other.at == at and is_legal(heaps, other) {
      result is some(first)
        and (other == first or rule_moves.comes_before(first.leaves, other.leaves))
    }
  }

  heap = heaps[at]
  for rule in heap.game().rules {
    (cut, end) = cuts.allowed(heap.size, rule)
    if cut < end {
      return HeapMove { at, taken: rule.count, leaves: cuts.leaves(heap.size - rule.count, cut) }
    }
  }

  none
}
