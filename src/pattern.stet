// Finds where a heap game's values start to repeat, and checks enough of them to be sure that they
// repeat forever.

import ./heap_game { HeapGame, HeapSize, Rule }
import ./lemmas/periodicity
import ./sequence
import ./spec/heap_values { Repeating, are_right, is_right }
import ./values { Value }

// A proven pattern: from a heap of `start` counters on, adding `period` more never changes the
// value.
pub type Pattern {
  pub readonly game: HeapGame,
  pub readonly start: Size,
  pub readonly period: Size,
  // The values of the first heaps, as many as it takes to guarantee the pattern.
  terms: List<Value>,
} where period > 0 and start + period <= terms.size
  // It's never paired with another game's moves.
  claim @is_right_for(@game.rules)

// The value of a heap of any size, in constant time.
pub fn Pattern.value(self, heap: HeapSize) -> Value {
  claim result == @values().at(heap)

  @terms[if heap < @start { heap } else { @start + (heap - @start) % @period }]
}

// The values that repeat, beginning with that of a heap of `start` counters.
pub fn Pattern.cycle(self) -> [Value] {
  claim result.size == @period
  claim every heap: HeapSize {
    if heap >= @start { @value(heap) == result[(heap - @start) % @period] }
  }

  @terms[@start..@start + @period]
}

// How many heaps' values the guarantee rests on.
pub fn Pattern.terms_checked(self) -> Size { @terms.size }

internal spec fn Pattern.values(self) -> Repeating {
  Repeating { terms: @terms, start: @start, period: @period }
}

internal spec fn Pattern.is_right_for(self, rules: [Rule]) -> Bool {
  values = @values()
  every heap: HeapSize { is_right(rules, heap, values.at(heap), n => values.at(n)) }
}

internal fn find(game: HeapGame, max_terms: Size) -> Pattern? {
  claim if result is some(pattern) { pattern.game == game and pattern.is_right_for(game.rules) }
  claim if result is some(pattern) { pattern.terms_checked() <= max_terms }

  // Any guarantee needs more terms than the largest take.
  if reach_of(game.rules).largest_take >= max_terms { return none }

  var terms = List<Value>()
  while terms.size < max_terms {
    // Terms cost far more than looking for a pattern does, so they're added an eighth at a time.
    sequence.extend(game.rules, edit terms, min(max_terms, terms.size + terms.size / 8 + 16))
    if proven_pattern(game, terms) is some(pattern) { return pattern }
  }

  none
}

// What decides how far back a heap's value can depend on smaller heaps' values.
type Reach { largest_take: HeapSize, can_split: Bool }

fn reach_of(rules: [Rule]) -> Reach {
  claim every rule in rules {
    rule.count <= result.largest_take and (result.can_split or not rule.may_leave_two)
  }

  Reach {
    largest_take: rules.map(rule => rule.count).max() else 0,
    can_split: rules.any(rule => rule.may_leave_two),
  }
}

// How many terms have to follow a pattern to guarantee it, by Guy and Smith's periodicity theorem.
// It's none if no list could hold that many.
fn Reach.terms_needed(self, start: Size, period: Size) -> Size? {
  // Leaving no heap has a rule of its own, so an empty heap can't stand in for a larger one.
  span = max(start, 1) + period
  Size.of(try (if @can_split { 2 * span } else { span }).checked_add(@largest_take))
}

// The pattern with the shortest period, and the earliest start, that these terms guarantee.
fn proven_pattern(game: HeapGame, terms: [Value]) -> Pattern? {
  proved require are_right(game.rules, terms)
  claim if result is some(pattern) { pattern.game == game and pattern.is_right_for(game.rules) }
  claim if result is some(pattern) { pattern.terms_checked() <= terms.size }

  rules = game.rules
  reach = reach_of(rules)
  matches = match_lengths(terms.reversed())
  for period in 1..terms.size {
    start = terms.size - period - matches[period]
    if reach.terms_needed(start, period) is some(needed) and needed <= terms.size {
      spec values = Repeating { terms: terms[..needed], start, period }
      proof periodicity.fewer_terms(rules, terms, needed)
      prove every heap: HeapSize { is_right(rules, heap, values.at(heap), n => values.at(n)) } by {
        periodicity.holds_forever(rules, values, heap)
      }

      return Pattern { game, start, period, terms: terms[..needed] }
    }
  }

  none
}

// For each shift, how many items `items[shift..]` has in common with the front of `items`. This is
// the Z algorithm, which takes linear time even on long runs of one value.
fn match_lengths(items: [Value]) -> List<Size> {
  claim result.size == items.size
  claim every shift, length in result { is_match(items, shift, length) }

  var lengths = List.filled(items.size, Size(items.size))

  // `items[left..right]` is the match that ends furthest along.
  var left = 0, right = 0
  for shift in 1..items.size {
    invariant every earlier in 0..min(shift, items.size) {
      is_match(items, earlier, lengths[earlier])
    }

    invariant 0 <= left < shift and (left > 0 or right == 0) and is_match(items, left, right - left)

    var length = if shift < right { min(lengths[shift - left], right - shift) } else { 0 }
    while shift + length < items.size and items[length] == items[shift + length] { length += 1 }
    lengths[shift] = length
    if shift + length > right { (left, right) = (shift, shift + length) }
  }

  lengths
}

spec fn is_match(items: [Value], shift: Int, length: Int) -> Bool {
  shift >= 0
    and length >= 0
    and shift + length <= items.size
    and every i in 0..length { items[i] == items[shift + i] }
}
