// Works out the values of a heap game's heaps in order of size. It's far faster than a Solver, as
// it never builds a list of moves.

import ./heap_game { HeapGame, Rule }
import ./values { Value }

// Adds terms until there are `count`, where term n is the value of a heap of n counters.
internal fn extend(rules: [Rule], edit terms: List<Value>, count: Size) {
  var is_reached = List.filled(1, false)
  for term in terms { make_room(edit is_reached, term) }
  while terms.size < count {
    term = next_term(rules, terms, edit is_reached)
    make_room(edit is_reached, term)
    terms.push(term)
  }
}

// Keeps the size a power of two above every term, so that any two terms combine to an index.
fn make_room(edit is_reached: List<Bool>, term: Value) {
  while is_reached.size <= term { is_reached.grow_by(is_reached.size, false) }
}

fn next_term(rules: [Rule], terms: [Value], edit is_reached: [Bool]) -> Value {
  is_reached.fill(false)
  for rule in rules {
    rest = terms.size - rule.count
    if rule.may_leave_none and rest == 0 { is_reached[0] = true }
    if rule.may_leave_one and rest > 0 { is_reached[terms[rest]] = true }
    if rule.may_leave_two {
      for smaller in 1..rest / 2 + 1 { is_reached[terms[smaller] ^ terms[rest - smaller]] = true }
    }
  }

  Value(is_reached.find(false) else is_reached.size)
}
