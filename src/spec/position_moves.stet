// Which moves are legal in a position of heaps, which of them win, and the order that they come in.

import ../game_heap { GameHeap }
import ../heap_position { HeapMove }
import ./position_values { after, total }
import ./rule_moves

// Its heap's game allows the move, and it says how many counters it takes.
pub spec fn is_legal(heaps: [GameHeap], move: HeapMove) -> Bool {
  heap = heaps.get(move.at) else return false
  rule_moves.is_legal(heap.pattern.game.rules, heap.size, move.leaves)
    and move.taken == heap.size - move.leaves.sum()
}

// The move is legal, and leaves a combined value of zero.
pub spec fn wins(heaps: [GameHeap], move: HeapMove) -> Bool {
  is_legal(heaps, move) and total(after(heaps, move.at, move.leaves)) == 0
}

// By heap, and then as its game lists them. It's a strict order, so no move comes twice.
pub spec fn are_in_order(moves: [HeapMove]) -> Bool {
  every later in 0..moves.size {
    every earlier in 0..later { comes_before(moves[earlier], moves[later]) }
  }
}

pub spec fn comes_before(a: HeapMove, b: HeapMove) -> Bool {
  a.at < b.at or (a.at == b.at and rule_moves.comes_before(a.leaves, b.leaves))
}

// Up to `limit` of the moves, after the first `skip`.
pub spec fn page_of(moves: [HeapMove], skip: Int, limit: Int) -> [HeapMove] {
  require skip >= 0, limit >= 0

  moves[min(skip, moves.size)..min(skip + limit, moves.size)]
}

// The heap's game has a move that leaves these sizes, in one order or the other.
pub spec fn accepts(heap: GameHeap, leaves: [Int]) -> Bool {
  rules = heap.pattern.game.rules
  rule_moves.is_legal(rules, heap.size, leaves)
    or rule_moves.is_legal(rules, heap.size, leaves.reversed())
}
