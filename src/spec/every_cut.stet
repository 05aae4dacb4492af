// The cuts that leave a value, found by trying every one.

import ../heap_game { Rule }
import ../values { Value }
import ./heap_values { Repeating }

pub spec fn cuts_leaving(values: Repeating, heap: Int, rule: Rule, wanted: Value) -> [Int] {
  rest = heap - rule.count
  first = if (rule.may_leave_none and rest == 0) or (rule.may_leave_one and rest > 0) {
    0
  } else {
    1
  }

  last = if rule.may_leave_two and rest > 0 { rest / 2 } else { 0 }
  cuts_between(values, rest, wanted, first, last + 1)
}

pub spec fn cuts_between(values: Repeating, rest: Int, wanted: Value, from: Int, to: Int) -> [Int] {
  decreases to - from
  claim every cut in result { from <= cut < to and value_left(values, rest, cut) == wanted }
  claim every cut in from..to {
    if value_left(values, rest, cut) == wanted { result.has(cut) }
  }

  claim every later in 0..result.size {
    every earlier in 0..later { result[earlier] < result[later] }
  }

  if to <= from { return [] }
  smaller = cuts_between(values, rest, wanted, from, to - 1)
  if value_left(values, rest, to - 1) == wanted { smaller + [to - 1] } else { smaller }
}

pub spec fn value_left(values: Repeating, rest: Int, cut: Int) -> Value {
  values.at(cut) ^ values.at(rest - cut)
}

// An item of the sequence that goes round the cycle, and adds a period each time.
pub spec fn in_rounds(cycle: [Int], period: Int, index: Int) -> Int {
  if index < 0 or cycle.is_empty() { return -1 }
  cycle[index % cycle.size] + index / cycle.size * period
}
