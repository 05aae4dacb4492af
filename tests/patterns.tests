import grundy { HeapGame, Value }
import ./helpers/heaps { Digits, octal_code }

test "well-known games have their published patterns" {
  (code, start, period) = each(
    ("0.77", 71, 12),
    ("0.137", 52, 34),
    ("0.07", 53, 34),
    ("0.4", 54, 34),
    ("0.45", 498, 20),
    ("0.156", 3479, 349),
    ("0.644", 3256, 442),
  )

  pattern = HeapGame.octal(code).pattern(10_000) else panic("no pattern")
  expect pattern.start == start and pattern.period == period
}

test "Kayles takes 168 terms to prove, though it looks settled long before" {
  kayles = HeapGame.octal("0.77")
  expect kayles.pattern(each(0, 1, 120, 167)) is none
  pattern = kayles.pattern(168) else panic("no pattern")
  expect pattern.terms_checked() == 168
  expect pattern.cycle() == [7, 4, 1, 2, 8, 1, 4, 7, 2, 1, 8, 2]
}

test "a pattern gives the value of the largest heap" {
  pattern = HeapGame.subtraction([1, 2, 3]).pattern(1 << 56) else panic("no pattern")
  expect pattern.start == 0 and pattern.cycle() == [0, 1, 2, 3]
  expect pattern.value(Int.max_value()) == 3
}

test "a pattern knows its game, however that was written" {
  pattern = HeapGame.subtraction([3, 1, 2]).pattern(100) else panic("no pattern")
  expect pattern.game == HeapGame.octal(".3330")
  expect pattern.game != HeapGame.octal(each("0.33", "0.337", "4.333"))
}

test "a take that hasn't come into play yet keeps a pattern from being proven" {
  expect HeapGame.subtraction([1, each(1000, Int.max_value())]).pattern(1000) is none
}

test "any game whose largest take is at least the terms allowed gets none at once" (
  other_takes: List<u8>,
  max_terms: Size,
  excess: Size,
) {
  // Working out this many terms would take the test past its limit.
  many_terms = max(max_terms, 1_000_000_000)
  game = HeapGame.subtraction(other_takes.map(count => Int(count) + 1) + [many_terms + excess])
  expect game.pattern(max_terms) is none
  expect game.pattern(many_terms) is none
}

test "a large take's pattern is found with just enough terms" {
  game = HeapGame.subtraction([1000])
  expect game.pattern(3000) is none
  pattern = game.pattern(3001) else panic("no pattern")
  expect pattern.start == 0 and pattern.period == 2000 and pattern.terms_checked() == 3001
}

test "a game with no moves is all zeros" {
  pattern = HeapGame.subtraction([]).pattern(10) else panic("no pattern")
  expect pattern.start == 0 and pattern.cycle() == [0]
}

fn repeats(values: [Value], start: Int, period: Int) -> Bool {
  values[start..values.size - period] == values[start + period..]
}

fn expect_true_and_shortest(pattern: grundy.Pattern, values: [Value]) {
  expect values == List.filled_by(values.size, heap => pattern.value(heap))
  expect pattern.start == 0 or not repeats(values, pattern.start - 1, pattern.period)
  for shorter in 1..pattern.period { expect not repeats(values, pattern.start, shorter) }
}

// Small limits are where a pattern could be accepted a term too soon.
test "no three-digit game gets a false pattern, however few terms it's allowed" {
  for whole in [0, 4] {
    for digits in 0..512 {
      game = HeapGame.octal("{whole}.{digits.to_radix(8, 3)}")
      values = game.values(200)
      for max_terms in 0..40 {
        pattern = game.pattern(max_terms) else continue
        expect pattern.terms_checked() == max_terms
        expect_true_and_shortest(pattern, values)
        break
      }
    }
  }
}

test "a pattern holds far past the terms checked" (may_only_split: Bool, digits: Digits) {
  game = HeapGame.octal(octal_code(may_only_split, digits))
  if game.pattern(200) is some(pattern) { expect_true_and_shortest(pattern, game.values(600)) }
}

test "every subtraction game with takes of up to 8 has a pattern" {
  for chosen in 0..256 {
    counts = List.filled_by(8, bit => bit + 1).filter(count => (chosen >> (count - 1)) & 1 == 1)
    game = HeapGame.subtraction(counts)
    var solver = game.solver()
    pattern = game.pattern(200) else panic("no pattern")
    expect_true_and_shortest(pattern, List.filled_by(400, heap => solver.value(heap)))
  }
}

// Tries every period and start, with the count of terms that Guy and Smith's theorem asks for.
fn plain_pattern(values: [Value], largest_take: Int, can_split: Bool) -> (Int, Int, Int)? {
  for period in 1..values.size {
    for start in 0..values.size {
      needed = (max(start, 1) + period) * (if can_split { 2 } else { 1 }) + largest_take
      if needed > values.size { break }
      if repeats(values[..needed], start, period) { return (start, period, needed) }
    }
  }

  none
}

// The first digit is the one before the point.
fn expect_plain_pattern(digits: [Int], max_terms: Size) {
  game = HeapGame.octal("{digits[0]}.{digits[1..].map(digit => "{digit}").join("")}")
  largest_take = digits.find_last_where(digit => digit != 0) else 0
  expected = plain_pattern(game.values(max_terms), largest_take, digits.any(digit => digit >= 4))
  found = game.pattern(max_terms)
  expect found.map(pattern => (pattern.start, pattern.period, pattern.terms_checked())) == expected
}

test "every three-digit game gets a pattern exactly when its terms guarantee one" {
  for whole in [0, 4] {
    for code in 0..512 {
      expect_plain_pattern([whole, code / 64, code / 8 % 8, code % 8], 60)
    }
  }
}

test "a game with larger takes gets a pattern exactly when its terms guarantee one" (
  may_only_split: Bool,
  digits: Digits,
  zeros: u8,
  max_terms: u8,
) {
  var all_digits: List<Int> = [if may_only_split { 4 } else { 0 }]
  all_digits.grow_by(zeros % 12, 0)
  for digit in digits { all_digits.push(digit % 8) }
  expect_plain_pattern(all_digits, max_terms)
}
