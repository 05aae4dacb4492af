// One heap of any size, in a game whose pattern has been proven.

import ./heap_game { HeapGame, HeapSize }
import ./pattern { Pattern }
import ./values { Value }

// Its game is the one that the pattern was found for. A pattern can take megabytes, so heaps share
// it.
pub data GameHeap { pattern: Frozen<Pattern>, size: HeapSize }

// Call `Frozen.of(pattern)` once for each game, and give that to all of its heaps.
pub fn GameHeap.new(take pattern: Frozen<Pattern>, size: HeapSize) -> GameHeap {
  GameHeap { pattern, size }
}

// The game that this heap is played by.
pub fn GameHeap.game(self) -> read HeapGame { @pattern.game }

internal fn GameHeap.value(self) -> Value { @pattern.value(@size) }
