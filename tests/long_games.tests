// Generated games that are long enough for the search to forget a visit and come back to it, and
// games that have no end.

import grundy { Repeats, Solver }
import ./helpers/games { Rules }
import ./helpers/models { is_reachable_cycle, plain_values }

// Makes some of the pieces that a move leaves appear only after 40 forced moves.
fn stretched(take rules: Rules, delays: u64) -> Rules {
  var chains = Rules(), choices = delays
  size = rules.size
  for edit moves in rules {
    for edit leaves in moves {
      for edit left in leaves {
        for _ in 0..(if choices & 1 == 0 { 40 } else { 0 }) {
          chains.push([[left]])
          left = size + chains.size - 1
        }

        choices >>= 1
      }
    }
  }

  rules + chains
}

// Asks one solver about the first few pieces, from the last to the first.
fn expect_plain_answers(rules: Rules, count: Int) {
  expected = plain_values(rules)
  var solver = Solver<Int>.new(games.listed(_, rules))
  for piece in reverse 0..count {
    value = solver.value(piece) catch refusal {
      expect not expected.has(piece)
      expect is_reachable_cycle(rules, [piece], refusal.cycle)
      continue
    }

    expect expected.get(piece) == value
  }
}

test "a long game that ends gets the plain values" (sketch: games.Sketch, delays: u64) {
  expect_plain_answers(stretched(games.ending_rules(sketch), delays), sketch.size)
}

test "a long game is only refused for a cycle that play reaches" (
  sketch: games.Sketch,
  delays: u64,
) {
  expect_plain_answers(stretched(games.any_rules(sketch), delays), sketch.size)
}

type Questions = List<games.MoveSketch> where it.size <= 12

test "earlier questions never change whether a position is refused" (
  sketch: games.Sketch,
  delays: u64,
  questions: Questions,
) {
  rules = stretched(games.any_rules(sketch), delays)
  expected = plain_values(rules)
  var solver = Solver<Int>.new(games.listed(_, rules))
  for picks in questions {
    position = picks.map(pick => Int(pick) % rules.size)
    can_repeat = position.any(piece => not expected.has(piece))
    _ = solver.combined_value(position) catch refusal {
      expect can_repeat and is_reachable_cycle(rules, position, refusal.cycle)
      continue
    }

    for piece in position { expect expected.get(piece) == solver.value(piece) }
  }
}

test "a cycle is found through a piece that was forgotten and started over" {
  // Piece 3 waits for 0 before it goes on to 2, and then 2 and 1 lead to each other.
  expect_plain_answers(stretched([[[]], [[0], [2]], [[0, 1]], [[0], [2]]], delays: 0), count: 4)
}

// One piece's moves are swapped for an endless line of new pieces: -1, -2, -3 and so on.
fn with_endless_line(piece: Int, rules: Rules, entrance: Int) -> List<List<Int>> {
  if piece < -100_000 { panic("the search would go on until memory is gone") }
  if piece == entrance { [[-1]] } else if piece < 0 { [[piece - 1]] } else { rules[piece] }
}

test "a cycle is found wherever an endless line is, among the moves or in the position" (
  sketch: games.Sketch,
  delays: u64,
) {
  for entrance in 0..sketch.size {
    var rules = stretched(games.any_rules(sketch), delays)
    rules[entrance] = []
    never_repeating = plain_values(rules)
    for piece in 0..sketch.size {
      if never_repeating.has(piece) { continue }
      positions: List<List<Int>> = [[piece], [entrance, piece]]
      for position in positions {
        var solver = Solver<Int>.new(with_endless_line(_, rules, entrance))
        expect solver.winner(position) fails Repeats { cycle }
          and is_reachable_cycle(rules, position, cycle)
      }
    }
  }
}

// Add an a or a b to a word. Only the word "babab" can also lose its last three letters.
fn add_a_letter(word: Text) -> List<List<Text>> {
  if word.size > 5000 { panic("the search would go on until memory is gone") }
  var moves: List<List<Text>> = [[word + "a"], [word + "b"]]
  if word == "babab" { moves.push(["ba"]) }
  moves
}

test "a game's only cycle is found among endlessly many endless lines" {
  var solver = Solver<Text>.new(add_a_letter)
  expect solver.value("") fails Repeats { cycle: ["ba", "bab", "baba", "babab"] }
}
