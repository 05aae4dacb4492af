// How the combined value of a position of heaps changes with a move.

import ../game_heap { GameHeap }
import ../spec/position_values { after, in_game_of, total, value_of }
import ../values { Value }
import ./piece_totals

// A move leaves zero exactly when what it leaves cancels the other heaps.
pub proof fn total_after_move(heaps: [GameHeap], at: Int, leaves: [Int]) {
  require 0 <= at < heaps.size

  spec left = in_game_of(heaps[at], leaves)
  claim (total(after(heaps, at, leaves)) == 0)
    == (total(left) == total(heaps) ^ value_of(heaps[at]))

  total_of_joined(heaps[..at], left)  // Each position is cut into three parts.
  total_of_joined(heaps[..at] + left, heaps[at + 1..])
  total_of_joined(heaps[..at + 1], heaps[at + 1..])

  // It ends with the heap.
  prove total(heaps[..at + 1]) == total(heaps[..at]) ^ value_of(heaps[at])
  piece_totals.cancels(total(heaps[..at]), total(heaps[at + 1..]), value_of(heaps[at]), total(left))
}

proof fn total_of_joined(front: [GameHeap], back: [GameHeap]) {
  claim total(front + back) == total(front) ^ total(back)

  if back.last() is some(last) {
    spec rest = back[..back.size - 1]
    total_of_joined(front, rest)
    prove total(front + back) == total(front + rest) ^ value_of(last)
    piece_totals.regroup(total(front), total(rest), value_of(last))  // Exclusive or is associative.
  }
}

// This is Bouton's argument for Nim: if the total has the top bit of `change`, so does some heap.
pub proof fn some_heap_can_be_lowered(heaps: [GameHeap], change: Value) {
  require total(heaps) ^ change < total(heaps)
  claim any at in 0..heaps.size { value_of(heaps[at]) ^ change < value_of(heaps[at]) }

  if heaps.last() is some(last) and value_of(last) ^ change >= value_of(last) {
    some_heap_can_be_lowered(heaps[..heaps.size - 1], change)
  }
}
