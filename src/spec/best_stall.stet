// Which of all the legal moves a losing player stalls with.

import ../game_heap { GameHeap }
import ../heap_position { HeapMove }
import ./position_moves { is_legal }
import ./rule_moves

// The move is legal, and stalls better than any other that is.
pub spec fn is_best(heaps: [GameHeap], move: HeapMove) -> Bool {
  is_legal(heaps, move) and every other: HeapMove {
    if is_legal(heaps, other) and other != move { is_better(heaps, move, other) }
  }
}

// The larger heap is better, then the earlier one, then taking one counter, then the earlier move.
pub spec fn is_better(heaps: [GameHeap], a: HeapMove, b: HeapMove) -> Bool {
  require a.at < heaps.size, b.at < heaps.size

  if heaps[a.at].size != heaps[b.at].size { return heaps[a.at].size > heaps[b.at].size }
  if a.at != b.at { return a.at < b.at }
  if just_takes_one(a) != just_takes_one(b) { return just_takes_one(a) }
  rule_moves.comes_before(a.leaves, b.leaves)
}

pub spec fn just_takes_one(move: HeapMove) -> Bool { move.taken == 1 and move.leaves.size < 2 }
