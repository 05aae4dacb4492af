// What a position of heaps is worth, and what a move does to it. The claims about positions are
// written in these terms, and nothing here is compiled.

import ../game_heap { GameHeap }
import ../heap_game { HeapSize }
import ./rule_moves
import ./known_values { replaced }
import ../values { Value }

pub spec fn value_of(heap: GameHeap) -> Value { heap.pattern.values().at(heap.size) }

// The exclusive or of the heaps' values.
pub spec fn total(heaps: [GameHeap]) -> Value {
  last = heaps.last() else return 0
  total(heaps[..heaps.size - 1]) ^ value_of(last)
}

// The heap's game has a move that leaves these sizes, in one order or the other.
pub spec fn may_leave(heap: GameHeap, leaves: [Int]) -> Bool {
  rules = heap.pattern.game.rules
  rule_moves.is_legal(rules, heap.size, leaves)
    or rule_moves.is_legal(rules, heap.size, leaves.reversed())
}

// Heaps of these sizes, in the same game as this one. Written with `map`, it can't be proved in a
// project that imports this one.
pub spec fn in_game_of(heap: GameHeap, sizes: [Int]) -> [GameHeap] {
  claim result.size == sizes.size and every at, size in sizes { result[at] == resized(heap, size) }

  last = sizes.last() else return []
  in_game_of(heap, sizes[..sizes.size - 1]) + [resized(heap, last)]
}

// No legal move leaves a size that needs the 0.
spec fn resized(heap: GameHeap, size: Int) -> GameHeap {
  GameHeap { ..heap, size: if 0 <= size <= Int.max_value() { size } else { 0 } }
}

pub spec fn after(heaps: [GameHeap], at: Int, leaves: [Int]) -> [GameHeap] {
  require 0 <= at < heaps.size

  replaced(heaps, at, in_game_of(heaps[at], leaves))
}

// A move leaves zero exactly when what it leaves cancels the other heaps.
pub proof fn total_after_move(heaps: [GameHeap], at: Int, leaves: [Int]) {
  require 0 <= at < heaps.size

  spec left = in_game_of(heaps[at], leaves)
  claim (total(after(heaps, at, leaves)) == 0)
    == (total(left) == total(heaps) ^ value_of(heaps[at]))

  total_of_joined(heaps[..at], left)  // Each position is cut into three parts.
  total_of_joined(heaps[..at] + left, heaps[at + 1..])
  total_of_joined(heaps[..at + 1], heaps[at + 1..])

  // It ends with the heap.
  prove total(heaps[..at + 1]) == total(heaps[..at]) ^ value_of(heaps[at])
  known_values.cancels(total(heaps[..at]), total(heaps[at + 1..]), value_of(heaps[at]), total(left))
}

proof fn total_of_joined(front: [GameHeap], back: [GameHeap]) {
  claim total(front + back) == total(front) ^ total(back)

  if back.last() is some(last) {
    spec rest = back[..back.size - 1]
    total_of_joined(front, rest)
    prove total(front + back) == total(front + rest) ^ value_of(last)
    known_values.regroup(total(front), total(rest), value_of(last))  // Exclusive or is associative.
  }
}

// This is Bouton's argument for Nim: if the total has the top bit of `change`, so does some heap.
pub proof fn some_heap_can_be_lowered(heaps: [GameHeap], change: Value) {
  require total(heaps) ^ change < total(heaps)
  claim any at in 0..heaps.size { value_of(heaps[at]) ^ change < value_of(heaps[at]) }

  if heaps.last() is some(last) and value_of(last) ^ change >= value_of(last) {
    some_heap_can_be_lowered(heaps[..heaps.size - 1], change)
  }
}
