// What it means for the values of a heap game's heaps to be right, and for them to repeat.

import ../heap_game { Rule }
import ../values { Value }

// The value is the smallest that no move from the heap leaves, given the values of smaller heaps.
// Only one sequence of values satisfies this for every heap.
pub spec fn is_right(rules: [Rule], heap: Int, value: Value, value_of: fn(Int) -> Value) -> Bool {
  not can_leave(rules, heap, value, value_of) and every smaller: Value {
    if smaller < value { can_leave(rules, heap, smaller, value_of) }
  }
}

pub spec fn can_leave(rules: [Rule], heap: Int, value: Value, value_of: fn(Int) -> Value) -> Bool {
  any rule in rules { rule_can_leave(rule, heap, value, value_of) }
}

pub spec fn rule_can_leave(
  rule: Rule,
  heap: Int,
  value: Value,
  value_of: fn(Int) -> Value,
) -> Bool {
  rest = heap - rule.count
  (rule.may_leave_none and rest == 0 and value == 0)
    or (rule.may_leave_one and rest > 0 and value_of(rest) == value)
    or (rule.may_leave_two
      and any part in 1..rest { value_of(part) ^ value_of(rest - part) == value })
}

// Term n is the value of a heap of n counters.
pub spec fn are_right(rules: [Rule], terms: [Value]) -> Bool {
  every heap in 0..terms.size { is_right(rules, heap, terms[heap], n => term(terms, n)) }
}

// `is_right` only asks about smaller heaps, so the 0 is never used.
pub spec fn term(terms: [Value], heap: Int) -> Value {
  if 0 <= heap < terms.size { terms[heap] } else { 0 }
}

// The endless sequence that begins as `terms` does, and repeats from `start` on.
pub spec data Repeating { terms: List<Value>, start: Int, period: Int }

pub spec fn Repeating.at(self, heap: Int) -> Value {
  opaque

  if heap < @start or @period <= 0 { return term(@terms, heap) }
  term(@terms, @start + (heap - @start) % @period)
}
