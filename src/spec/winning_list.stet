// The whole list of a position's winning moves, found by trying every cut of every rule in every
// heap. lemmas/list_is_right.stet proves that it has just the moves that win.

import ../game_heap { GameHeap }
import ../heap_game { Rule }
import ../heap_position { HeapMove, HeapPosition }
import ../values { Value }
import ./every_cut { cuts_leaving }
import ./position_values { total, value_of }

// Pages are slices of this list, and the count is its size.
pub spec fn all_winning(position: HeapPosition) -> [HeapMove] {
  in_first_heaps(position, position.heaps.size)
}

pub spec fn in_first_heaps(position: HeapPosition, count: Int) -> [HeapMove] {
  require 0 <= count <= position.heaps.size

  if count == 0 { return [] }
  heap = position.heaps[count - 1]
  wanted = total(position.heaps) ^ value_of(heap)
  in_first_heaps(position, count - 1)
    + by_first_rules(count - 1, heap, heap.pattern.game.rules.size, wanted)
}

// The moves that come before those of one heap's rule.
pub spec fn listed_before(position: HeapPosition, at: Int, rules_done: Int) -> [HeapMove] {
  require 0 <= at < position.heaps.size
  require 0 <= rules_done <= position.heaps[at].pattern.game.rules.size

  heap = position.heaps[at]
  in_first_heaps(position, at)
    + by_first_rules(at, heap, rules_done, total(position.heaps) ^ value_of(heap))
}

pub spec fn by_first_rules(at: Size, heap: GameHeap, count: Int, wanted: Value) -> [HeapMove] {
  require 0 <= count <= heap.pattern.game.rules.size

  if count == 0 { return [] }
  by_first_rules(at, heap, count - 1, wanted)
    + by_rule(at, heap, heap.pattern.game.rules[count - 1], wanted)
}

pub spec fn by_rule(at: Size, heap: GameHeap, rule: Rule, wanted: Value) -> [HeapMove] {
  cuts_leaving(heap.pattern.values(), heap.size, rule, wanted)
    .map(cut => by_cut(at, heap, rule, cut))
}

pub spec fn by_cut(at: Size, heap: GameHeap, rule: Rule, cut: Int) -> HeapMove {
  rest = heap.size - rule.count
  HeapMove {
    at,
    taken: rule.count,
    leaves: if rest <= 0 { [] } else if 0 < cut < rest { [cut, rest - cut] } else { [rest] },
  }
}
