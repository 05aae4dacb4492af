// What a position of heaps is worth, and what a move does to it.

import ../game_heap { GameHeap }
import ../values { Value }
import ./known_values { replaced }

pub spec fn value_of(heap: GameHeap) -> Value { heap.pattern.values().at(heap.size) }

// The exclusive or of the heaps' values.
pub spec fn total(heaps: [GameHeap]) -> Value {
  last = heaps.last() else return 0
  total(heaps[..heaps.size - 1]) ^ value_of(last)
}

// Heaps of these sizes, in the same game as this one. Written with `map`, it can't be proved in a
// project that imports this one.
pub spec fn in_game_of(heap: GameHeap, sizes: [Int]) -> [GameHeap] {
  claim result.size == sizes.size and every at, size in sizes { result[at] == resized(heap, size) }

  last = sizes.last() else return []
  in_game_of(heap, sizes[..sizes.size - 1]) + [resized(heap, last)]
}

// No legal move leaves a size that needs the 0.
spec fn resized(heap: GameHeap, size: Int) -> GameHeap {
  GameHeap { ..heap, size: if 0 <= size <= Int.max_value() { size } else { 0 } }
}

pub spec fn after(heaps: [GameHeap], at: Int, leaves: [Int]) -> [GameHeap] {
  require 0 <= at < heaps.size

  replaced(heaps, at, in_game_of(heaps[at], leaves))
}
