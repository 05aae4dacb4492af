// A near cycle is refused without listing the moves of any piece that's farther away, in whatever
// order the moves come. Such a piece might overflow, or fill memory, so here it panics.

import grundy { Repeats, Solver }
import random
import ./helpers/games { Rules }
import ./helpers/models { is_reachable_cycle, plain_values }

// The pieces that are at most this many moves from the position.
fn pieces_within(rules: Rules, position: [Int], distance: Int) -> Set<Int> {
  var pieces = Set.of(position)
  for _ in 0..distance {
    for piece in pieces.keys() {
      for leaves in rules[piece] { pieces.extend(leaves) }
    }
  }

  pieces
}

fn fenced(piece: Int, rules: Rules, allowed: Set<Int>) -> List<List<Int>> {
  if not allowed.has(piece) { panic("the search went past a near cycle") }
  rules[piece]
}

fn expect_refusal(rules: Rules, position: [Int], allowed: Set<Int>) {
  var solver = Solver<Int>.new(fenced(_, rules, allowed))
  expect solver.winner(position) fails Repeats { cycle }
    and is_reachable_cycle(rules, position, cycle)
}

fn has_cycle_among(take rules: Rules, pieces: Set<Int>) -> Bool {
  for piece, edit moves in rules {
    if not pieces.has(piece) { moves.clear() }
  }

  plain_values(rules).size < rules.size
}

// Most moves lead a little lower, and a few lead back up.
fn drawn_rules(edit rng: random.Rng) -> Rules {
  width = [2, 3, 4, 5, 6, 7, 20, 40][rng.below(8)]
  List.filled_by(60, piece => {
    List.filled_by(min(piece, 1 + rng.below(width)), _ => {
      List.filled_by(1 + rng.below(2), _ => {
        step = if rng.below(10 * width) == 0 { rng.below(12) } else { -1 - rng.below(6) }
        (piece + step).clamp(0, 59)
      })
    })
  })
}

test "the search goes no farther than the nearest cycle, however the moves are ordered" (
  seed: u64,
) {
  var rng = random.new(seed)
  var rules = drawn_rules(edit rng)
  position = List.filled_by(1 + rng.below(3), _ => 30 + rng.below(30))
  for distance in 0..=10 {
    near = pieces_within(rules, position, distance)
    if not has_cycle_among(rules, near) { continue }
    for _ in 0..4 {
      for edit moves in rules { rng.shuffle(edit moves) }
      expect_refusal(rules, position, near)
    }

    return
  }
}

// Exactly `count` pieces are within `distance` moves of piece 0, and the only cycle is 0, 1 and so
// on up to `distance`. The others are as far away as its last, and each leads on to piece `count`.
fn crowded_cycle(distance: Size, count: Size, is_reversed: Bool) -> Rules {
  var rules = List.filled_by(distance, piece => [[piece + 1].list()].list())
  rules.push([[count], [0]])
  for piece in distance + 1..count {
    rules[distance - 1].push([piece])
    rules.push([[count]])
  }

  rules.push([])
  if is_reversed { rules.map(moves => moves.reversed()) } else { rules }
}

test "a cycle at the very limits that README.md gives is near" {
  (distance, count) = each((1, 20_000), (3, 20_000), (4, 1000), (10, 1000))
  rules = crowded_cycle(distance, count, is_reversed: each(false, true))
  expect_refusal(rules, [0], pieces_within(rules, [0], distance))
}

test "a cycle that's near one piece is found in its turn, however many others there are" {
  var rules = crowded_cycle(10, 1000, is_reversed: each(false, true))
  others = List.filled_by(each(1, 30_000), index => rules.size + index)
  rules.grow_by(others.size, [])
  position = others[..others.size / 2] + [0] + others[others.size / 2..]
  expect_refusal(rules, position, pieces_within(rules, position, 10))
}
