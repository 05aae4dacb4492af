// The list in spec/winning_list.stet has just the legal moves that leave zero, in order, and is
// empty exactly when the position is lost.

import ../game_heap { GameHeap }
import ../heap_game { Rule }
import ../heap_position { HeapMove, HeapPosition }
import ../spec/every_cut { cuts_leaving, value_left }
import ../spec/heap_values { can_leave, rule_can_leave }
import ../spec/position_moves { are_in_order, wins }
import ../spec/position_values { in_game_of, total, value_of }
import ../spec/rule_moves { allows }
import ../spec/winning_list {
  all_winning, by_cut, by_first_rules, by_rule, in_first_heaps, listed_before,
}
import ../values { Value }
import ./heap_totals

// It has just the moves that win, once each and in order.
pub proof fn is_the_winning_moves(position: HeapPosition) {
  spec all = all_winning(position)
  claim every move in all { wins(position.heaps, move) }
  claim every move: HeapMove {
    if wins(position.heaps, move) { all.has(move) }
  }

  claim are_in_order(all)

  first_heaps_are_right(position, position.heaps.size)
}

// No move leaves a heap's own value, and some move leaves each smaller one.
pub proof fn is_empty_at_zero(position: HeapPosition) {
  claim all_winning(position).is_empty() == (total(position.heaps) == 0)

  spec combined = total(position.heaps)
  first_heaps_are_empty(position, position.heaps.size)
  if combined != 0 {
    heap_totals.some_heap_can_be_lowered(position.heaps, combined)
  }
}

// That rule's moves come next in the whole list.
pub proof fn comes_next(position: HeapPosition, at: Int, rules_done: Int) {
  require 0 <= at < position.heaps.size
  require 0 <= rules_done < position.heaps[at].pattern.game.rules.size

  spec heap = position.heaps[at]
  spec rules = heap.pattern.game.rules
  spec wanted = total(position.heaps) ^ value_of(heap)
  spec so_far = listed_before(position, at, rules_done + 1)
  claim so_far
    == listed_before(position, at, rules_done) + by_rule(at, heap, rules[rules_done], wanted)
  claim so_far.is_prefix_of(all_winning(position))

  prove every count in rules_done + 1..=rules.size {
    by_first_rules(at, heap, rules_done + 1, wanted)
      .is_prefix_of(by_first_rules(at, heap, count, wanted))
  }

  prove every count in at + 1..=position.heaps.size {
    so_far.is_prefix_of(in_first_heaps(position, count))
  }
}

spec fn follows_rule(heap: GameHeap, rule: Rule, wanted: Value, move: HeapMove) -> Bool {
  move.taken == rule.count
    and allows(rule, heap.size, move.leaves)
    and total(in_game_of(heap, move.leaves)) == wanted
}

proof fn cut_has_its_value(at: Size, heap: GameHeap, rule: Rule, cut: Int) {
  require 0 <= 2 * cut <= heap.size - rule.count
  claim total(in_game_of(heap, by_cut(at, heap, rule, cut).leaves))
    == value_left(heap.pattern.values(), heap.size - rule.count, cut)

  empty_heap_is_zero(heap)
}

proof fn empty_heap_is_zero(heap: GameHeap) {
  spec values = heap.pattern.values()
  claim values.at(0) == 0

  prove heap_values.is_right(heap.pattern.game.rules, 0, values.at(0), n => values.at(n))
  prove values.at(0) == 0 or can_leave(heap.pattern.game.rules, 0, 0, n => values.at(n))
}

proof fn rule_is_right(at: Size, heap: GameHeap, rule: Rule, wanted: Value) {
  spec moves = by_rule(at, heap, rule, wanted)
  claim every move in moves { move.at == at and follows_rule(heap, rule, wanted, move) }
  claim every move: HeapMove {
    if move.at == at and follows_rule(heap, rule, wanted, move) { moves.has(move) }
  }

  claim are_in_order(moves)

  spec cuts = cuts_leaving(heap.pattern.values(), heap.size, rule, wanted)
  prove every cut in cuts {
    follows_rule(heap, rule, wanted, by_cut(at, heap, rule, cut))
  } by {
    cut_has_its_value(at, heap, rule, cut)
  }

  prove every move: HeapMove {
    if move.at == at and follows_rule(heap, rule, wanted, move) { moves.has(move) }
  } by {
    spec cut = if move.leaves.size == 2 { move.leaves[0] } else { 0 }
    cut_has_its_value(at, heap, rule, cut)
    prove move == by_cut(at, heap, rule, cut)
    prove cuts.has(cut)
  }
}

spec fn follows_first_rules(heap: GameHeap, count: Int, wanted: Value, move: HeapMove) -> Bool {
  require count <= heap.pattern.game.rules.size

  move.taken == heap.size - move.leaves.sum() and any index in 0..count {
    follows_rule(heap, heap.pattern.game.rules[index], wanted, move)
  }
}

proof fn first_rules_are_right(at: Size, heap: GameHeap, count: Int, wanted: Value) {
  require 0 <= count <= heap.pattern.game.rules.size

  spec moves = by_first_rules(at, heap, count, wanted)
  claim every move in moves {
    move.at == at and follows_first_rules(heap, count, wanted, move)
  }

  claim every move: HeapMove {
    if move.at == at and follows_first_rules(heap, count, wanted, move) { moves.has(move) }
  }

  claim are_in_order(moves)

  if count > 0 {
    first_rules_are_right(at, heap, count - 1, wanted)
    rule_is_right(at, heap, heap.pattern.game.rules[count - 1], wanted)
  }
}

proof fn first_heaps_are_right(position: HeapPosition, count: Int) {
  require 0 <= count <= position.heaps.size

  spec moves = in_first_heaps(position, count)
  claim every move in moves { move.at < count and wins(position.heaps, move) }
  claim every move: HeapMove {
    if move.at < count and wins(position.heaps, move) { moves.has(move) }
  }

  claim are_in_order(moves)

  if count > 0 {
    spec heap = position.heaps[count - 1]
    spec rules = heap.pattern.game.rules
    spec wanted = total(position.heaps) ^ value_of(heap)
    first_heaps_are_right(position, count - 1)
    first_rules_are_right(count - 1, heap, rules.size, wanted)
    prove every move: HeapMove {
      if move.at == count - 1 {
        wins(position.heaps, move) == follows_first_rules(heap, rules.size, wanted, move)
      }
    } by {
      heap_totals.total_after_move(position.heaps, move.at, move.leaves)
    }
  }
}

proof fn rule_is_empty(at: Size, heap: GameHeap, rule: Rule, wanted: Value) {
  spec values = heap.pattern.values()
  claim by_rule(at, heap, rule, wanted).is_empty()
    != rule_can_leave(rule, heap.size, wanted, n => values.at(n))

  spec rest = heap.size - rule.count
  spec cuts = cuts_leaving(values, heap.size, rule, wanted)
  empty_heap_is_zero(heap)
  if cuts.first() is some(cut) { prove value_left(values, rest, cut) == wanted }
  prove every part in 1..rest {
    if rule.may_leave_two and values.at(part) ^ values.at(rest - part) == wanted {
      cuts.has(min(part, rest - part))
    }
  }
}

proof fn first_rules_are_empty(at: Size, heap: GameHeap, count: Int, wanted: Value) {
  require 0 <= count <= heap.pattern.game.rules.size

  spec values = heap.pattern.values()
  claim by_first_rules(at, heap, count, wanted).is_empty() != any index in 0..count {
    rule_can_leave(heap.pattern.game.rules[index], heap.size, wanted, n => values.at(n))
  }

  if count > 0 {
    first_rules_are_empty(at, heap, count - 1, wanted)
    rule_is_empty(at, heap, heap.pattern.game.rules[count - 1], wanted)
  }
}

spec fn can_change_by(heap: GameHeap, change: Value) -> Bool {
  values = heap.pattern.values()
  can_leave(heap.pattern.game.rules, heap.size, change ^ value_of(heap), n => values.at(n))
}

proof fn first_heaps_are_empty(position: HeapPosition, count: Int) {
  require 0 <= count <= position.heaps.size
  claim in_first_heaps(position, count).is_empty()
    != any at in 0..count { can_change_by(position.heaps[at], total(position.heaps)) }

  if count > 0 {
    spec heap = position.heaps[count - 1]
    first_heaps_are_empty(position, count - 1)
    first_rules_are_empty(
      count - 1,
      heap,
      heap.pattern.game.rules.size,
      total(position.heaps) ^ value_of(heap),
    )
  }
}
