// The cuts that leave a value, found by trying every one, and a proof that they repeat. Nothing
// here is compiled.

import ../heap_game { Rule }
import ../lemmas/periodicity { Repeating }
import ../values { Value }

pub spec fn cuts_leaving(values: Repeating, heap: Int, rule: Rule, wanted: Value) -> [Int] {
  rest = heap - rule.count
  first = if (rule.may_leave_none and rest == 0) or (rule.may_leave_one and rest > 0) {
    0
  } else {
    1
  }

  last = if rule.may_leave_two and rest > 0 { rest / 2 } else { 0 }
  cuts_between(values, rest, wanted, first, last + 1)
}

pub spec fn cuts_between(values: Repeating, rest: Int, wanted: Value, from: Int, to: Int) -> [Int] {
  decreases to - from
  claim every cut in result { from <= cut < to and value_left(values, rest, cut) == wanted }
  claim every cut in from..to {
    if value_left(values, rest, cut) == wanted { result.has(cut) }
  }

  claim every later in 0..result.size {
    every earlier in 0..later { result[earlier] < result[later] }
  }

  if to <= from { return [] }
  smaller = cuts_between(values, rest, wanted, from, to - 1)
  if value_left(values, rest, to - 1) == wanted { smaller + [to - 1] } else { smaller }
}

pub spec fn value_left(values: Repeating, rest: Int, cut: Int) -> Value {
  values.at(cut) ^ values.at(rest - cut)
}

// An item of the sequence that goes round the cycle, and adds a period each time.
pub spec fn in_rounds(cycle: [Int], period: Int, index: Int) -> Int {
  if index < 0 or cycle.is_empty() { return -1 }
  cycle[index % cycle.size] + index / cycle.size * period
}

pub proof fn joins(values: Repeating, rest: Int, wanted: Value, from: Int, middle: Int, to: Int) {
  require from <= middle <= to
  decreases to - middle
  claim cuts_between(values, rest, wanted, from, to)
    == cuts_between(values, rest, wanted, from, middle)
      + cuts_between(values, rest, wanted, middle, to)

  if middle < to { joins(values, rest, wanted, from, middle, to - 1) }
}

// From the pattern's start on, the first period of cuts gives them all.
pub proof fn go_round(values: Repeating, rest: Int, wanted: Value, from: Int, to: Int, tried: Int) {
  require values.period > 0,
    from == to or values.start <= from < to,
    to <= max(rest, 0) / 2 + 1,
    from >= 0
  require min(from + values.period, to) <= tried <= from + values.period
  decreases to - from

  spec period = values.period
  spec cycle = cuts_between(values, rest, wanted, from, tried)
  spec all = cuts_between(values, rest, wanted, from, to)
  claim all.size
    == (to - from) / period * cycle.size + cycle.count(cut => cut < from + (to - from) % period)
  claim every index, cut in all { cut == in_rounds(cycle, period, index) }

  if to < from + period {
    joins(values, rest, wanted, from, to, tried)
    division_is_unique(to - from, period, 0, to - from)
    prove every index, cut in all { cut == in_rounds(cycle, period, index) } by {
      division_is_unique(index, cycle.size, 0, index)
    }
  } else {
    go_round(values, rest, wanted, from, to - period, tried)
    joins(values, rest, wanted, from, from + period, to)
    a_period_later(values, rest, wanted, from, to - period)
    one_round_fewer(to - from, period)
    prove every index, cut in all { cut == in_rounds(cycle, period, index) } by {
      if index < cycle.size {
        division_is_unique(index, cycle.size, 0, index)
      } else {
        one_round_fewer(index, cycle.size)
      }
    }
  }
}

// Moving a period of counters from the larger heap to the smaller changes neither one's value.
proof fn a_period_later(values: Repeating, rest: Int, wanted: Value, from: Int, to: Int) {
  require values.period > 0,
    values.start <= from <= to,
    to + values.period <= max(rest, 0) / 2 + 1,
    from >= 0
  decreases to - from

  spec earlier = cuts_between(values, rest, wanted, from, to)
  spec later = cuts_between(values, rest, wanted, from + values.period, to + values.period)
  claim later.size == earlier.size
    and every index, cut in later { cut == earlier[index] + values.period }

  if from < to {
    a_period_later(values, rest, wanted, from, to - 1)
    periodicity.repeats(values, to - 1 + values.period)  // This is for the smaller heap.
    periodicity.repeats(values, rest - (to - 1))         // This is for the larger.
  }
}

proof fn one_round_fewer(n: Int, round: Int) {
  require 0 < round <= n
  claim n / round == (n - round) / round + 1 and n % round == (n - round) % round
}
