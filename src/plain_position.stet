// What a position of heaps is worth, and what a move does to it. The claims about positions are
// written in these terms, and nothing here is compiled.

import ./game_heap { GameHeap }
import ./heap_game { HeapSize }
import ./heap_moves
import ./solved { replaced }
import ./values { Value }

internal spec fn value_of(heap: GameHeap) -> Value { heap.pattern.values().at(heap.size) }

// The exclusive or of the heaps' values.
internal spec fn total(heaps: [GameHeap]) -> Value {
  last = heaps.last() else return 0
  total(heaps[..heaps.size - 1]) ^ value_of(last)
}

// The heap's game has a move that leaves these sizes, in one order or the other.
internal spec fn may_leave(heap: GameHeap, leaves: [Int]) -> Bool {
  rules = heap.pattern.game.rules
  heap_moves.is_legal(rules, heap.size, leaves)
    or heap_moves.is_legal(rules, heap.size, leaves.reversed())
}

// Heaps of these sizes, in the same game as this one. No legal move leaves a size that needs the 0.
internal spec fn in_game_of(heap: GameHeap, sizes: [Int]) -> [GameHeap] {
  sizes.map(size => GameHeap {
    pattern: heap.pattern,
    size: if 0 <= size <= Int.max_value() { size } else { 0 },
  })
}

internal spec fn after(heaps: [GameHeap], at: Int, leaves: [Int]) -> [GameHeap] {
  require 0 <= at < heaps.size

  replaced(heaps, at, in_game_of(heaps[at], leaves))
}
