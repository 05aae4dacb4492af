import grundy { HeapGame, Value }
import ./games

test "well-known games have their published patterns" {
  (code, start, period) = each(
    ("0.77", 71, 12),
    ("0.137", 52, 34),
    ("0.07", 53, 34),
    ("0.4", 54, 34),
    ("0.45", 498, 20),
    ("0.156", 3479, 349),
    ("0.644", 3256, 442),
  )

  pattern = HeapGame.octal(code).pattern(10_000) else panic("no pattern")
  expect pattern.start == start and pattern.period == period
}

test "Kayles takes 168 terms to prove, though it looks settled long before" {
  kayles = HeapGame.octal("0.77")
  expect kayles.pattern(each(0, 1, 120, 167)) is none
  pattern = kayles.pattern(168) else panic("no pattern")
  expect pattern.terms_checked() == 168
  expect pattern.cycle() == [7, 4, 1, 2, 8, 1, 4, 7, 2, 1, 8, 2]
}

test "a pattern gives the value of the largest heap" {
  pattern = HeapGame.subtraction([1, 2, 3]).pattern(1 << 56) else panic("no pattern")
  expect pattern.start == 0 and pattern.cycle() == [0, 1, 2, 3]
  expect pattern.value(Int.max_value()) == 3
}

test "a take that hasn't come into play yet keeps a pattern from being proven" {
  expect HeapGame.subtraction([1, each(1000, Int.max_value())]).pattern(1000) is none
}

test "a game with no moves is all zeros" {
  pattern = HeapGame.subtraction([]).pattern(10) else panic("no pattern")
  expect pattern.start == 0 and pattern.cycle() == [0]
}

fn repeats(values: [Value], start: Int, period: Int) -> Bool {
  values[start..values.size - period] == values[start + period..]
}

fn expect_true_and_shortest(pattern: grundy.Pattern, values: [Value]) {
  expect values == List.filled_by(values.size, heap => pattern.value(heap))
  expect pattern.start == 0 or not repeats(values, pattern.start - 1, pattern.period)
  for shorter in 1..pattern.period { expect not repeats(values, pattern.start, shorter) }
}

// Small limits are where a pattern could be accepted a term too soon.
test "no three-digit game gets a false pattern, however few terms it's allowed" {
  for whole in [0, 4] {
    for digits in 0..512 {
      game = HeapGame.octal("{whole}.{digits.to_radix(8, 3)}")
      values = game.values(200)
      for max_terms in 0..40 {
        pattern = game.pattern(max_terms) else continue
        expect pattern.terms_checked() == max_terms
        expect_true_and_shortest(pattern, values)
        break
      }
    }
  }
}

test "a pattern holds far past the terms checked" (may_only_split: Bool, digits: games.Digits) {
  game = HeapGame.octal(games.octal_code(may_only_split, digits))
  if game.pattern(200) is some(pattern) { expect_true_and_shortest(pattern, game.values(600)) }
}

test "every subtraction game with takes of up to 8 has a pattern" {
  for chosen in 0..256 {
    counts = List.filled_by(8, bit => bit + 1).filter(count => (chosen >> (count - 1)) & 1 == 1)
    game = HeapGame.subtraction(counts)
    var solver = game.solver()
    pattern = game.pattern(200) else panic("no pattern")
    expect_true_and_shortest(pattern, List.filled_by(400, heap => solver.value(heap)))
  }
}
