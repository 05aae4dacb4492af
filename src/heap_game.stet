// The rules of heap games with limited takes, which are known as finite octal games.

import ./lemmas/reading_rules
import ./pattern { Pattern }
import ./sequence
import ./solver { Solver }
import ./spec/heap_values
import ./spec/rule_moves { allows, are_in_order }
import ./spec/written_rules { digit_for, is_octal_code, stands_for }
import ./values { Value }

// The number of counters in a heap.
pub type HeapSize = Int where it >= 0

// A number of counters that a move may take from a heap, and what it may leave.
internal data Rule {
  count: HeapSize,
  may_leave_none: Bool,
  may_leave_one: Bool,
  may_leave_two: Bool,
} where count > 0 or not (may_leave_none or may_leave_one)

// The rule that one digit of an octal code stands for.
fn Rule.new(count: Int, digit: Int) -> Rule fails InvalidRules {
  if count < 0 { fail :negative_take(count) }
  if count == 0 and digit & 3 != 0 { fail :allows_a_pass }
  Rule {
    count,
    may_leave_none: digit & 1 != 0,
    may_leave_one: digit & 2 != 0,
    may_leave_two: digit & 4 != 0,
  }
}

// A game in which a move takes counters from one heap, and may split the rest in two.
pub type HeapGame { internal readonly rules: List<Rule> }
  // They're in order of their counts, and no count has two.
  claim every later in 0..@rules.size {
    every earlier in 0..later { @rules[earlier].count < @rules[later].count }
  }

// Games are equal if they allow the same moves, however they were written.
HeapGame is Equal

// Why a heap game's rules were refused.
pub type InvalidRules = allows_a_pass | negative_take(Int) | not_an_octal_code

InvalidRules is Shown {
  fn text(self) -> Text {
    match self {
      :allows_a_pass => "the game can repeat: a move may take nothing and split nothing"
      :negative_take(count) => "a move can't take {count} counters"
      :not_an_octal_code => "an octal code looks like 0.77, with digits from 0 to 7"
    }
  }
}

// The game in which a move takes one of these counts from a heap. They may be in any order.
pub fn HeapGame.subtraction(counts: [Int]) -> HeapGame fails InvalidRules {
  claim succeeds == every count in counts { count > 0 }
  claim if succeeds { written_rules.are_subtraction(result.rules, counts) }

  var distinct = counts.sorted()
  distinct.dedup()
  rules = distinct.map(count => Rule.new(count, digit: 3))
  proof reading_rules.one_rule_per_count(rules, counts)
  HeapGame { rules }
}

// The game with this octal code, such as "0.77" or ".77" for Kayles. The nth digit after the point
// is about taking n counters. It's the sum of 1 if that may leave no heap, 2 if it may leave one,
// and 4 if it may leave two. A 4 before the point lets a move split a heap and take nothing.
pub fn HeapGame.octal(code: Str) -> HeapGame fails InvalidRules {
  claim succeeds == (is_octal_code(code) and digit_for(code, 0) is 0 | 4)
  claim if succeeds { written_rules.are_octal(result.rules, code) }

  (whole, some(fraction)) = code.cut('.') else fail :not_an_octal_code
  if whole.size > 1 or fraction.is_empty() { fail :not_an_octal_code }

  digits = whole.pad_start(1, '0') + fraction
  prove digits.size == fraction.size + 1
  prove every count, byte in digits.bytes { byte - '0' == digit_for(code, count) }

  var rules = List<Rule>()
  for count, byte in digits.bytes {
    invariant every rule in rules { rule.count < count }
    invariant count == 0 or digit_for(code, 0) is 0 | 4
    invariant every rule in rules { stands_for(rule, digit_for(code, rule.count)) }

    digit = byte.to_digit(8) else fail :not_an_octal_code
    if digit != 0 { rules.push(Rule.new(count, digit)) }
  }

  proof reading_rules.one_rule_per_digit(rules, code)
  HeapGame { rules }
}

// The heaps that each move leaves, starting with the smallest take. No heap in it is empty, and a
// split is listed once, with its smaller heap first.
pub fn HeapGame.moves(self, heap: HeapSize) -> List<List<HeapSize>> {
  claim rule_moves.are_the_moves(@rules, heap, result)
  claim are_in_order(result)

  var moves = List<List<HeapSize>>()
  for at, rule in @rules {
    // The moves stay in order because each rule takes more than those before it.
    invariant are_in_order(moves)
    invariant every leaves in moves { at > 0 and leaves.sum() >= heap - @rules[at - 1].count }

    rest = heap - rule.count
    if rule.may_leave_none and rest == 0 { moves.push([]) }
    if rule.may_leave_one and rest > 0 { moves.push([rest]) }
    if rule.may_leave_two {
      for smaller in 1..rest / 2 + 1 {
        invariant every leaves in moves {
          leaves.sum() > rest
            or (leaves.sum() == rest
              and (leaves.size < 2 or (leaves.size == 2 and leaves[0] < smaller)))
        }

        invariant every leaves: List<HeapSize> {
          if leaves.size == 2 and allows(rule, heap, leaves) and leaves[0] < smaller {
            moves.has(leaves)
          }
        }

        moves.push([smaller, rest - smaller])
      }
    }
  }

  moves
}

// Whether a move from the heap may leave these sizes, in either order. They can be any numbers.
internal fn HeapGame.has_move(self, heap: HeapSize, leaves: [Int]) -> Bool {
  claim result
    == (rule_moves.is_legal(@rules, heap, leaves)
      or rule_moves.is_legal(@rules, heap, leaves.reversed()))

  if leaves.size > 2 { return false }

  var taken = heap
  for at, size in leaves {
    invariant taken == heap - leaves[..at].sum()

    if size <= 0 or size > taken { return false }
    taken -= size
  }

  @rules.any(rule => {
    rule.count == taken
      and [rule.may_leave_none, rule.may_leave_one, rule.may_leave_two][leaves.size]
  })
}

// A solver whose pieces are this game's heaps.
pub fn HeapGame.solver(self) -> Solver<HeapSize> {
  claim @is_played_by(result)

  Solver<HeapSize>.new(HeapGame.moves(self, _))
}

internal spec fn HeapGame.is_played_by(self, solver: Solver<HeapSize>) -> Bool {
  every heap: HeapSize { solver.moves_of(heap) == @moves(heap) }
}

// The values of the heaps of 0 to `count - 1` counters.
pub fn HeapGame.values(self, count: Size) -> List<Value> {
  claim result.size == count and heap_values.are_right(@rules, result)

  var terms = List<Value>()
  sequence.extend(@rules, edit terms, count)
  terms
}

// The pattern that the game's values repeat in, if the first `max_terms` of them guarantee one.
// None doesn't mean that there's no pattern, since more terms may show it. The search stops soon
// after it has enough, and if heaps can split, its time grows with the square of the terms.
pub fn HeapGame.pattern(self, max_terms: Size) -> Pattern? {
  claim if result is some(found) { found.game == self and found.is_right_for(@rules) }
  claim if result is some(found) { found.terms_checked() <= max_terms }

  pattern.find(self, max_terms)
}
