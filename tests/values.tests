import grundy { Solver }
import ./helpers/games

test "a Nim heap's value is its size" {
  var solver = Solver<Int>.new(games.nim)
  for heap in reverse 0..300 { expect solver.value(heap) == heap }
}

test "Kayles has its published values, in whichever order they're asked for" {
  published = [0, 1, 2, 3, 1, 4, 3, 2, 1, 4, 2, 6, 4, 1, 2, 7, 1, 4, 3, 2, 1, 4, 6, 7]
  var solver = Solver<Int>.new(games.kayles)
  step = each(1, 7, 23)
  for turn in 0..24 {
    row = turn * step % 24
    expect solver.value(row) == published[row]
  }
}

// Cross out two equal letters that are side by side, which cuts the word in two.
fn cross_out_pair(word: Text) -> List<List<Text>> {
  var moves = List<List<Text>>()
  for at in 1..word.size {
    if word[at - 1] == word[at] { moves.push([word[..at - 1], word[at + 1..]]) }
  }

  moves
}

test "a piece can be a text" {
  var solver = Solver<Text>.new(cross_out_pair)
  expect solver.value("bookkeeper") == 1
  expect solver.value("balloon") == 0
  expect solver.value("aaaa") == 2
}

test "a long game doesn't run out of stack" {
  var solver = Solver<Int>.new(games.take_up_to(_, 3))
  expect solver.value(300_002) == 2
}

// Piece (0, 0) has a move to each of 2,000 separate chains, and each chain is a long game.
fn odd_and_even_chains(piece: (Int, Int)) -> List<List<(Int, Int)>> {
  match piece {
    (0, _) => List.filled_by(2000, index => [(index + 1, 50 + index % 2)].list())
    (_, 0) => []
    (chain, length) => [[(chain, length - 1)]]
  }
}

test "a piece whose every move starts a long game gets the right value" {
  var solver = Solver<(Int, Int)>.new(odd_and_even_chains)
  expect solver.value((0, 0)) == 2
}
