// Finds where a heap game's values start to repeat, and checks enough of them to be sure that they
// repeat forever.

import ./heap_game { HeapSize, Rule }
import ./heap_values { are_right }
import ./sequence
import ./values { Value }

// A proven pattern: from a heap of `start` counters on, adding `period` more never changes the
// value.
pub type Pattern {
  pub readonly start: Size,
  pub readonly period: Size,
  // The values of the first heaps, as many as it takes to guarantee the pattern.
  terms: List<Value>,
} where period > 0 and start + period <= terms.size

// The value of a heap of any size, in constant time.
pub fn Pattern.value(self, heap: HeapSize) -> Value {
  @terms[if heap < @start { heap } else { @start + (heap - @start) % @period }]
}

// The values that repeat, beginning with that of a heap of `start` counters.
pub fn Pattern.cycle(self) -> [Value] { @terms[@start..@start + @period] }

// How many heaps' values the guarantee rests on.
pub fn Pattern.terms_checked(self) -> Size { @terms.size }

internal fn find(rules: [Rule], max_terms: Size) -> Pattern? {
  var terms = List<Value>()
  while terms.size < max_terms {
    invariant are_right(rules, terms)

    // Terms cost far more than looking for a pattern does, so they're added an eighth at a time.
    sequence.extend(rules, edit terms, min(max_terms, terms.size + terms.size / 8 + 16))
    if proven_pattern(reach_of(rules), terms) is some(pattern) { return pattern }
  }

  none
}

// What decides how far back a heap's value can depend on smaller heaps' values.
type Reach { largest_take: HeapSize, can_split: Bool }

fn reach_of(rules: [Rule]) -> Reach {
  Reach {
    largest_take: rules.map(rule => rule.count).max() else 0,
    can_split: rules.any(rule => rule.may_leave_two),
  }
}

// How many terms have to follow a pattern to guarantee it, by Guy and Smith's periodicity theorem.
// It's none if no list could hold that many.
fn Reach.terms_needed(self, start: Size, period: Size) -> Size? {
  // Leaving no heap has a rule of its own, so an empty heap can't stand in for a larger one.
  span = max(start, 1) + period
  Size.of(try (if @can_split { 2 * span } else { span }).checked_add(@largest_take))
}

// The pattern with the shortest period, and the earliest start, that these terms guarantee.
fn proven_pattern(reach: Reach, terms: [Value]) -> Pattern? {
  matches = match_lengths(terms.reversed())
  for period in 1..terms.size {
    start = terms.size - period - matches[period]
    if reach.terms_needed(start, period) is some(needed) and needed <= terms.size {
      return Pattern { start, period, terms: terms[..needed] }
    }
  }

  none
}

// For each shift, how many items `items[shift..]` has in common with the front of `items`. This is
// the Z algorithm, which takes linear time even on long runs of one value.
fn match_lengths(items: [Value]) -> List<Size> {
  var lengths = List.filled(items.size, Size(items.size))

  // `items[left..right]` is the match that ends furthest along.
  var left = 0, right = 0
  for shift in 1..items.size {
    var length = if shift < right { min(lengths[shift - left], right - shift) } else { 0 }
    while shift + length < items.size and items[length] == items[shift + length] { length += 1 }
    lengths[shift] = length
    if shift + length > right { (left, right) = (shift, shift + length) }
  }

  lengths
}
