// Guy and Smith's periodicity theorem.
//
// Past a certain size, each move from a heap leaves some heap that's a full period into the
// pattern. Taking a period off that one gives a move of the same value from a heap that's a period
// smaller, and the other way round. So the two heaps have the same value.

import ../heap_game { Rule }
import ../spec/heap_values { Repeating, are_right, is_right, rule_can_leave, term }
import ../values { Value }

// Whether the heap is past that size, for one rule's moves.
spec fn is_large(values: Repeating, rule: Rule, heap: Int) -> Bool {
  span = max(values.start, 1) + values.period
  heap - rule.count >= if rule.may_leave_two { 2 * span } else { span }
}

// If enough right terms follow the pattern, it's right for any heap.
pub proof fn holds_forever(rules: [Rule], values: Repeating, heap: Int) {
  require heap >= 0, values.start >= 0, values.period > 0
  require values.start + values.period <= values.terms.size
  require are_right(rules, values.terms)
  require every n in values.start + values.period..values.terms.size {
    values.terms[n] == values.terms[n - values.period]
  }

  require every rule in rules { is_large(values, rule, values.terms.size) }
  decreases heap
  claim is_right(rules, heap, values.at(heap), n => values.at(n))

  if heap < values.terms.size {
    prove every n in 0..values.terms.size { values.at(n) == term(values.terms, n) } by {
      begins_with_terms(values, n)
    }
  } else {
    holds_forever(rules, values, heap - values.period)
    repeats(values, heap)  // The pattern gives both heaps the same value.
    prove every rule in rules {
      every value: Value {
        rule_can_leave(rule, heap, value, n => values.at(n))
          == rule_can_leave(rule, heap - values.period, value, n => values.at(n))
      }
    } by {
      // This is the heart of the theorem.
      has_the_same_moves(rule, values, heap, value)
    }
  }
}

pub proof fn repeats(values: Repeating, heap: Int) {
  require values.period > 0, heap >= values.start + values.period
  claim values.at(heap) == values.at(heap - values.period)
}

proof fn begins_with_terms(values: Repeating, heap: Int) {
  require 0 <= heap < values.terms.size, values.start >= 0, values.period > 0
  require every n in values.start + values.period..values.terms.size {
    values.terms[n] == values.terms[n - values.period]
  }

  decreases heap
  claim values.at(heap) == values.terms[heap]

  if heap >= values.start + values.period { begins_with_terms(values, heap - values.period) }
}

proof fn has_the_same_moves(rule: Rule, values: Repeating, heap: Int, value: Value) {
  require values.period > 0, is_large(values, rule, heap)
  claim rule_can_leave(rule, heap, value, n => values.at(n))
    == rule_can_leave(rule, heap - values.period, value, n => values.at(n))

  spec rest = heap - rule.count
  spec shorter = rest - values.period
  repeats(values, rest)  // This settles the moves that leave one heap.
  if rule.may_leave_two {
    // Taking a period off the larger part of a split keeps its value.
    prove every part in 1..rest {
      can_split(values, shorter, values.at(part) ^ values.at(rest - part))
    } by {
      shrink_split(values, part, rest - part)  // That part is a full period past the start.
    }

    // So does adding one.
    prove every part in 1..shorter {
      can_split(values, rest, values.at(part) ^ values.at(shorter - part))
    } by {
      grow_split(values, part, shorter - part)  // The larger part has reached the start.
    }
  }
}

spec fn can_split(values: Repeating, rest: Int, value: Value) -> Bool {
  any part in 1..rest { values.at(part) ^ values.at(rest - part) == value }
}

proof fn shrink_split(values: Repeating, a: Int, b: Int) {
  require values.period > 0, a > 0, b > 0, a + b >= 2 * (max(values.start, 1) + values.period)
  claim can_split(values, a + b - values.period, values.at(a) ^ values.at(b))

  if a >= b { repeats(values, a) } else { repeats(values, b) }
}

proof fn grow_split(values: Repeating, a: Int, b: Int) {
  require values.period > 0, a > 0, b > 0, a + b >= 2 * values.start
  claim can_split(values, a + b + values.period, values.at(a) ^ values.at(b))

  if a >= b { repeats(values, a + values.period) } else { repeats(values, b + values.period) }
}

pub proof fn fewer_terms(rules: [Rule], terms: [Value], count: Int) {
  require 0 <= count <= terms.size, are_right(rules, terms)
  claim are_right(rules, terms[..count])
}
