// Sprague-Grundy numbers, which this package calls values.

// A piece of value n plays like a Nim heap of n counters. Values combine by exclusive or.
pub type Value = u32

// The smallest value that isn't in the list, which is known as its mex.
pub inline fn smallest_missing(values: [Value]) -> Value {
  claim not values.has(result)
  claim every smaller: Value {
    if smaller < result { values.has(smaller) }
  }

  // Scanning a few values is quicker than making a table.
  if values.size <= 4 {
    var missing: Value = 0
    while values.has(missing) { missing += 1 }
    return missing
  }

  // A list of n values can't have all of 0 to n, so larger ones don't matter.
  var is_present = List.filled(values.size + 1, false)
  for at, value in values {
    invariant every n in 0..is_present.size {
      is_present[n] == any i in 0..at { values[i] == n }
    }

    if value < is_present.size { is_present[value] = true }
  }

  Value(is_present.find(false) else panic("n values can't fill n + 1 places"))
}
