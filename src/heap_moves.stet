// Which moves a heap game's rules allow. The claims about listing them are written in these terms,
// and nothing here is compiled.

import ./heap_game { HeapSize, Rule }

// The moves are all those that the rules allow from the heap, and no others.
internal spec fn are_the_moves(rules: [Rule], heap: Int, moves: [List<HeapSize>]) -> Bool {
  (every leaves in moves { is_legal(rules, heap, leaves) }) and every leaves: List<HeapSize> {
    if is_legal(rules, heap, leaves) { moves.has(leaves) }
  }
}

internal spec fn is_legal(rules: [Rule], heap: Int, leaves: [HeapSize]) -> Bool {
  any rule in rules { allows(rule, heap, leaves) }
}

// No heap that's left is empty, and the smaller of two comes first.
internal spec fn allows(rule: Rule, heap: Int, leaves: [HeapSize]) -> Bool {
  rest = heap - rule.count
  match leaves {
    [] => rule.may_leave_none and rest == 0
    [only] => rule.may_leave_one and only > 0 and only == rest
    [smaller, larger] => rule.may_leave_two and 0 < smaller <= larger and smaller + larger == rest
    else => false
  }
}
