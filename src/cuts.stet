// Finds the moves that leave a given value, in a heap of any size, without visiting them all.
//
// Once a move has taken its counters, it's told apart by its *cut*: the size of the smaller heap if
// it splits the rest, or 0 if it doesn't. From the pattern's start on, both sides of a split repeat
// their values, so one period of cuts stands for all the larger ones.

import ./heap_game { HeapSize, Rule }
import ./lemmas/cuts_repeat
import ./pattern { Pattern }
import ./spec/every_cut { cuts_between }
import ./values { Value }

// A rising sequence of `count` cuts. After the early ones it goes round the cycle, and adds a
// period each time.
internal type Cuts {
  early: List<Int>,
  cycle: List<Int>,
  period: Size,
  internal readonly count: Int,
}

internal spec fn Cuts.are(self, listed: [Int]) -> Bool {
  @count == listed.size and every index, cut in listed { @item(index) == cut }
}

internal spec fn Cuts.item(self, index: Int) -> Int {
  @early.get(index) else every_cut.in_rounds(@cycle, @period, index - @early.size)
}

// One rule allows the cuts in `first..end`, which may be empty.
internal fn allowed(heap: HeapSize, rule: Rule) -> (Int, Int) {
  rest = heap - rule.count
  may_stay_whole = (rule.may_leave_none and rest == 0) or (rule.may_leave_one and rest > 0)
  first = if may_stay_whole { 0 } else { 1 }
  end = if rule.may_leave_two and rest > 0 { rest / 2 + 1 } else { 1 }
  (first, end)
}

// The cuts by which one rule leaves the wanted value.
internal fn find(pattern: Pattern, heap: HeapSize, rule: Rule, wanted: Value) -> Cuts {
  claim result.are(every_cut.cuts_leaving(pattern.values(), heap, rule, wanted))

  rest = heap - rule.count
  (first, end) = allowed(heap, rule)
  start = pattern.start.clamp(first, end)
  period = pattern.period
  early = try_each(pattern, rest, wanted, first, start)
  cycle = try_each(pattern, rest, wanted, start, min(start + period, end))
  in_last_round = cycle.count(cut => cut < start + (end - start) % period)
  count = early.size + (end - start) / period * cycle.size + in_last_round
  proof cuts_repeat.joins(pattern.values(), rest, wanted, first, start, end)
  proof cuts_repeat.go_round(pattern.values(), rest, wanted, start, end, min(start + period, end))
  Cuts { early, cycle, period, count }
}

internal fn Cuts.at(self, index: Int) -> Int {
  require 0 <= index < @count
  claim result == @item(index)

  if index < @early.size { return @early[index] }
  later = index - @early.size
  @cycle[later % @cycle.size] + later / @cycle.size * @period
}

// The heaps that a cut makes of the counters that weren't taken.
internal fn leaves(rest: HeapSize, cut: HeapSize) -> List<HeapSize> {
  if rest == 0 { [] } else if cut == 0 { [rest] } else { [cut, rest - cut] }
}

// A cut of 0 needs no case of its own, since an empty heap's value is zero.
fn try_each(pattern: Pattern, rest: Int, wanted: Value, from: Int, to: Int) -> List<Int> {
  claim result == cuts_between(pattern.values(), rest, wanted, from, to)

  var found = List<Int>()
  for cut in from..to {
    if pattern.value(cut) ^ pattern.value(rest - cut) == wanted { found.push(cut) }
  }

  found
}
