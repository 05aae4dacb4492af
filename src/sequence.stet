// Works out the values of a heap game's heaps in order of size. It's far faster than a Solver, as
// it never builds a list of moves.

import ./heap_game { Rule }
import ./spec/heap_values { are_right, is_right, rule_can_leave, term }
import ./values { Value }

// Adds terms until there are `count`, where term n is the value of a heap of n counters.
internal fn extend(rules: [Rule], edit terms: List<Value>, count: Size) {
  proved require are_right(rules, terms)
  claim are_right(rules, terms) and terms.size == max(count, old terms.size)

  var is_reached = List.filled(1, false)
  for value in terms { make_room(edit is_reached, value) }
  while terms.size < count {
    value = next_term(rules, terms, edit is_reached)
    make_room(edit is_reached, value)
    proof one_more_term(rules, terms, value)
    terms.push(value)
  }
}

// Keeps the size a power of two above every term, so that any two terms combine to an index.
fn make_room(edit is_reached: List<Bool>, value: Value) {
  while is_reached.size <= value { is_reached.grow_by(is_reached.size, false) }
}

fn next_term(rules: [Rule], terms: [Value], edit is_reached: [Bool]) -> Value {
  claim is_right(rules, terms.size, result, n => term(terms, n))

  is_reached.fill(false)
  for at, rule in rules {
    invariant every value: Value {
      is_marked(is_reached, value) == any i in 0..at {
        rule_can_leave(rules[i], terms.size, value, n => term(terms, n))
      }
    }

    rest = terms.size - rule.count
    if rule.may_leave_none and rest == 0 { is_reached[0] = true }
    if rule.may_leave_one and rest > 0 { is_reached[terms[rest]] = true }
    if rule.may_leave_two { mark_splits(terms, rest, edit is_reached) }
  }

  Value(is_reached.find(false) else is_reached.size)
}

fn mark_splits(terms: [Value], rest: Int, edit is_reached: [Bool]) {
  claim every value: Value {
    is_marked(is_reached, value)
      == (is_marked(old is_reached, value)
        or any part in 1..rest { term(terms, part) ^ term(terms, rest - part) == value })
  }

  for smaller in 1..rest / 2 + 1 {
    invariant every value: Value {
      is_marked(is_reached, value)
        == (is_marked(old is_reached, value)
          or any part in 1..smaller { term(terms, part) ^ term(terms, rest - part) == value })
    }

    is_reached[terms[smaller] ^ terms[rest - smaller]] = true
  }

  // The other splits are mirror images of those.
  prove every part in 1..rest {
    is_marked(is_reached, term(terms, part) ^ term(terms, rest - part))
  }
}

spec fn is_marked(is_reached: [Bool], value: Value) -> Bool {
  value < is_reached.size and is_reached[value]
}

proof fn one_more_term(rules: [Rule], terms: [Value], next: Value) {
  require are_right(rules, terms), is_right(rules, terms.size, next, n => term(terms, n))
  claim are_right(rules, terms + [next])

  prove every n in 0..terms.size { term(terms + [next], n) == term(terms, n) }
}
