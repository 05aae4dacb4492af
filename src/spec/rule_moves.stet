// Which moves a heap game's rules allow from one heap, and the order that they're listed in.

import ../heap_game { HeapSize, Rule }

// The moves are all those that the rules allow from the heap, and no others.
pub spec fn are_the_moves(rules: [Rule], heap: Int, moves: [List<HeapSize>]) -> Bool {
  (every leaves in moves { is_legal(rules, heap, leaves) }) and every leaves: List<HeapSize> {
    if is_legal(rules, heap, leaves) { moves.has(leaves) }
  }
}

pub spec fn is_legal(rules: [Rule], heap: Int, leaves: [Int]) -> Bool {
  any rule in rules { allows(rule, heap, leaves) }
}

// No heap that's left is empty, and the smaller of two comes first.
pub spec fn allows(rule: Rule, heap: Int, leaves: [Int]) -> Bool {
  rest = heap - rule.count
  match leaves {
    [] => rule.may_leave_none and rest == 0
    [only] => rule.may_leave_one and only > 0 and only == rest
    [smaller, larger] => rule.may_leave_two and 0 < smaller <= larger and smaller + larger == rest
    else => false
  }
}

// It's a strict order, so no move is listed twice.
pub spec fn are_in_order(moves: [List<HeapSize>]) -> Bool {
  every later in 0..moves.size {
    every earlier in 0..later { comes_before(moves[earlier], moves[later]) }
  }
}

// The smaller take comes first, then the move that leaves fewer heaps, then the less even split.
pub spec fn comes_before(a: [HeapSize], b: [HeapSize]) -> Bool {
  if a.sum() != b.sum() { return a.sum() > b.sum() }
  if a.size != b.size { return a.size < b.size }
  a.size == 2 and a[0] < b[0]
}
