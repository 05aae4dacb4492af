// What a caller's counts or octal code mean, as the moves that they allow.

import ../heap_game { HeapSize, Rule }
import ./rule_moves { is_legal }

// A move takes one of the counts, and leaves what remains of the heap in one piece.
pub spec fn are_subtraction(rules: [Rule], counts: [Int]) -> Bool {
  every heap: HeapSize {
    every leaves: List<HeapSize> {
      is_legal(rules, heap, leaves)
        == (is_tidy(leaves) and leaves.size <= 1 and counts.has(heap - leaves.sum()))
    }
  }
}

// A move may leave n heaps if bit n is set in the digit for what it takes.
pub spec fn are_octal(rules: [Rule], code: [u8]) -> Bool {
  every heap: HeapSize {
    every leaves: List<HeapSize> {
      is_legal(rules, heap, leaves)
        == (is_tidy(leaves) and digit_allows(digit_for(code, heap - leaves.sum()), leaves.size))
    }
  }
}

// No heap is empty, and the smaller ones come first.
spec fn is_tidy(leaves: [HeapSize]) -> Bool {
  (every left in leaves { left > 0 }) and every i in 1..leaves.size { leaves[i - 1] <= leaves[i] }
}

pub spec fn digit_allows(digit: Int, heaps: Int) -> Bool {
  match heaps {
    0 => digit is 1 | 3 | 5 | 7
    1 => digit is 2 | 3 | 6 | 7
    2 => digit is 4 | 5 | 6 | 7
    else => false
  }
}

// It's a point with at most one octal digit before it, and at least one after it.
pub spec fn is_octal_code(code: [u8]) -> Bool {
  point = point_in(code)
  point + 1 < code.size and every at, byte in code {
    if at == point { byte == '.' } else { '0' <= byte <= '7' }
  }
}

// The digit that's about taking this many counters. One that isn't written is 0.
pub spec fn digit_for(code: [u8], count: Int) -> Int {
  at = if count > 0 { point_in(code) + count } else { point_in(code) - 1 }
  if count >= 0 and 0 <= at < code.size { code[at] - '0' } else { 0 }
}

pub spec fn point_in(code: [u8]) -> Int {
  if code.first() == '.' { 0 } else { 1 }
}

pub spec fn stands_for(rule: Rule, digit: Int) -> Bool {
  rule.may_leave_none == digit_allows(digit, 0)
    and rule.may_leave_one == digit_allows(digit, 1)
    and rule.may_leave_two == digit_allows(digit, 2)
}
