// The cuts that leave a value repeat with the pattern's period.

import ../spec/every_cut { cuts_between, in_rounds }
import ../spec/heap_values { Repeating }
import ../values { Value }
import ./periodicity

pub proof fn joins(values: Repeating, rest: Int, wanted: Value, from: Int, middle: Int, to: Int) {
  require from <= middle <= to
  decreases to - middle
  claim cuts_between(values, rest, wanted, from, to)
    == cuts_between(values, rest, wanted, from, middle)
      + cuts_between(values, rest, wanted, middle, to)

  if middle < to { joins(values, rest, wanted, from, middle, to - 1) }
}

// From the pattern's start on, the first period of cuts gives them all.
pub proof fn go_round(values: Repeating, rest: Int, wanted: Value, from: Int, to: Int, tried: Int) {
  require values.period > 0,
    from == to or values.start <= from < to,
    to <= max(rest, 0) / 2 + 1,
    from >= 0
  require min(from + values.period, to) <= tried <= from + values.period
  decreases to - from

  spec period = values.period
  spec cycle = cuts_between(values, rest, wanted, from, tried)
  spec all = cuts_between(values, rest, wanted, from, to)
  claim all.size
    == (to - from) / period * cycle.size + cycle.count(cut => cut < from + (to - from) % period)
  claim every index, cut in all { cut == in_rounds(cycle, period, index) }

  if to < from + period {
    joins(values, rest, wanted, from, to, tried)
    division_is_unique(to - from, period, 0, to - from)
    prove every index, cut in all { cut == in_rounds(cycle, period, index) } by {
      division_is_unique(index, cycle.size, 0, index)
    }
  } else {
    go_round(values, rest, wanted, from, to - period, tried)
    joins(values, rest, wanted, from, from + period, to)
    a_period_later(values, rest, wanted, from, to - period)
    one_round_fewer(to - from, period)
    prove every index, cut in all { cut == in_rounds(cycle, period, index) } by {
      if index < cycle.size {
        division_is_unique(index, cycle.size, 0, index)
      } else {
        one_round_fewer(index, cycle.size)
      }
    }
  }
}

// Moving a period of counters from the larger heap to the smaller changes neither one's value.
proof fn a_period_later(values: Repeating, rest: Int, wanted: Value, from: Int, to: Int) {
  require values.period > 0,
    values.start <= from <= to,
    to + values.period <= max(rest, 0) / 2 + 1,
    from >= 0
  decreases to - from

  spec earlier = cuts_between(values, rest, wanted, from, to)
  spec later = cuts_between(values, rest, wanted, from + values.period, to + values.period)
  claim later.size == earlier.size
    and every index, cut in later { cut == earlier[index] + values.period }

  if from < to {
    a_period_later(values, rest, wanted, from, to - 1)
    periodicity.repeats(values, to - 1 + values.period)  // This is for the smaller heap.
    periodicity.repeats(values, rest - (to - 1))         // This is for the larger.
  }
}

proof fn one_round_fewer(n: Int, round: Int) {
  require 0 < round <= n
  claim n / round == (n - round) / round + 1 and n % round == (n - round) % round
}
