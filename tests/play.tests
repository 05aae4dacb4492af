import grundy { Move, Solver }
import ./helpers/games

test "Nim with heaps of 3, 4 and 5 has one winning move" {
  var solver = Solver<Int>.new(games.nim)
  expect solver.combined_value([3, 4, 5]) == 2
  expect solver.winner([3, 4, 5]) == :first
  expect solver.winning_moves([3, 4, 5]) == [Move<Int> { at: 0, choice: 1, leaves: [1] }]
}

test "a player who can't move loses" {
  var solver = Solver<Int>.new(games.nim)
  pieces = List.filled(each(0..3), 0)
  expect solver.winner(pieces) == :second
  expect solver.winning_moves(pieces).is_empty()
}

test "each of several equal pieces gets its own move" {
  var solver = Solver<Int>.new(games.nim)
  expect solver.winning_moves([7, 7, 7]).map(move => move.at) == [0, 1, 2]
}

test "a move that's listed twice is reported twice" {
  rules: games.Rules = [[[], []]]
  var solver = Solver<Int>.new(games.listed(_, rules))
  expect solver.winning_moves([0])
    == [Move<Int> { at: 0, choice: 0, leaves: [] }, Move<Int> { at: 0, choice: 1, leaves: [] }]
}

fn split_unevenly(heap: Int) -> List<List<Int>> {
  var moves = List<List<Int>>()
  for smaller in 1..(heap + 1) / 2 { moves.push([smaller, heap - smaller]) }
  moves
}

test "Grundy's game has its published values, and two winning moves from 8 and 13" {
  var solver = Solver<Int>.new(split_unevenly)
  expect List.filled_by(14, heap => solver.value(heap))
    == [0, 0, 0, 1, 0, 2, 1, 0, 2, 1, 0, 2, 1, 3]
  expect solver.winning_moves([8, 13]) == [
    Move<Int> { at: 0, choice: 2, leaves: [3, 5] },
    Move<Int> { at: 1, choice: 1, leaves: [2, 11] },
  ]
}

test "a move that raises a piece's value can win too" {
  var solver = Solver<Int>.new(games.take_up_to(_, 3))
  expect solver.winning_moves([4, 1]).map(move => move.applied_to([4, 1])) == [[1, 1], [4, 0]]
}

test "a move's pieces take the place of the one that was played in" {
  expect Move<Int> { at: 1, choice: 0, leaves: [2, 3] }.applied_to([9, 6, 8]) == [9, 2, 3, 8]
}

// The model plays out whole positions, and knows nothing of values. A player wins if some move
// leaves a position that the other player loses.
type Model { moves_of: fn(Int) -> List<List<Int>>, outcomes: Map<List<Int>, Bool> = Map() }

fn Model.winning_moves(edit self, pieces: [Int]) -> List<Move<Int>> {
  var found = List<Move<Int>>()
  for at, piece in pieces {
    for choice, leaves in @moves_of(piece) {
      after = (pieces[..at] + pieces[at + 1..] + leaves).sorted()
      if not @outcomes.has(after) { @outcomes[after] = not @winning_moves(after).is_empty() }
      if not @outcomes[after] { found.push(Move { at, choice, leaves }) }
    }
  }

  found
}

fn expect_agreement(edit solver: Solver<Int>, edit model: Model, pieces: [Int]) {
  expected = model.winning_moves(pieces)
  expect solver.winning_moves(pieces) == expected
  expect (solver.winner(pieces) == :second) == expected.is_empty()
  for move in expected { expect solver.combined_value(move.applied_to(pieces)) == 0 }
}

test "three rows of Kayles agree with playing every game out" {
  var solver = Solver<Int>.new(games.kayles), model = Model { moves_of: games.kayles }
  for a in 0..6 {
    for b in 0..6 {
      for c in 0..4 { expect_agreement(edit solver, edit model, [a, b, c]) }
    }
  }
}

type Picks = List<u8> where it.size <= 3

test "any small game agrees with playing it out" (sketch: games.Sketch, picks: Picks) {
  rules = games.ending_rules(sketch)
  var solver = Solver<Int>.new(games.listed(_, rules))
  var model = Model { moves_of: games.listed(_, rules) }
  expect_agreement(edit solver, edit model, picks.map(pick => Int(pick) % rules.size))
}

test "a position is refused if any of its pieces can repeat" {
  rules: games.Rules = [[[]], [[1]]]
  var solver = Solver<Int>.new(games.listed(_, rules))
  expect solver.combined_value([0, 1]) fails grundy.Repeats { cycle: [1] }
  expect solver.winner([1, 1]) fails grundy.Repeats { cycle: [1] }
  expect solver.winning_moves([0, 1, 1]) fails grundy.Repeats { cycle: [1] }
}
