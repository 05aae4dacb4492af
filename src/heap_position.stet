// Plays heaps of any size, from several games at once, by their patterns.

import ./game_heap { GameHeap }
import ./solver { Player }
import ./values { Value }

// Heaps that are played side by side. A move is made in one of them, by the rules of its own game.
pub type HeapPosition { pub readonly heaps: List<GameHeap> }

// The heaps keep their order, and a move names one by its index.
pub fn HeapPosition.new(take heaps: List<GameHeap>) -> HeapPosition { HeapPosition { heaps } }

// The exclusive or of the heaps' values.
pub fn HeapPosition.combined_value(self) -> Value {
  var combined: Value = 0
  for heap in @heaps { combined ^= heap.value() }
  combined
}

// Who wins with perfect play.
pub fn HeapPosition.winner(self) -> Player {
  if @combined_value() == 0 { :second } else { :first }
}
