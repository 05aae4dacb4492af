import grundy { HeapGame, Solver }
import ./helpers/games
import ./helpers/heaps { Digits, octal_code }

test "a subtraction game takes each of its counts once, if the heap is large enough" {
  game = HeapGame.subtraction([4, 1, 3, 1, Int.max_value()])
  expect game.moves(0).is_empty()
  expect "{game.moves(3)}" == "[[2], []]"
  expect "{game.moves(9)}" == "[[8], [6], [5]]"
}

test "each bit of an octal digit allows one kind of move" {
  game = HeapGame.octal("0.124")
  expect "{game.moves(1)}" == "[[]]"
  expect game.moves(2).is_empty()
  expect "{game.moves(7)}" == "[[5], [1, 3], [2, 2]]"
}

test "a digit counts however far along the code it is" {
  count = each(1, 6, 9, 70, 1000)
  game = HeapGame.octal("0.{"0".repeat(count - 1)}7")
  expect game.moves(count - 1).is_empty()
  expect "{game.moves(count)}" == "[[]]"
  expect "{game.moves(count + 4)}" == "[[4], [1, 3], [2, 2]]"
}

expect "{HeapGame.octal("4.0").moves(4)}" == "[[1, 3], [2, 2]]"
expect HeapGame.octal(".77").moves(6) == HeapGame.octal("0.7700").moves(6)
expect HeapGame.subtraction([]).moves(5).is_empty()

test "rules that could repeat a position are refused" {
  expect HeapGame.subtraction([1, 0]) fails :allows_a_pass
  expect HeapGame.subtraction([2, -2]) fails :negative_take(-2)
  expect HeapGame.octal("{each(1, 2, 3, 5, 6, 7)}.7") fails :allows_a_pass
}

test "a malformed code is refused" {
  code =
    each("", ".", "0.", "77", "0.78", "8.7", "00.7", "0.7.7", " 0.7", "0.7 ", "-.7", "0.é", "é.7")
  expect HeapGame.octal(code) fails :not_an_octal_code
}

test "rules that are refused say why" {
  expect HeapGame.subtraction([0]) fails reason
    and "{reason}" == "the game can repeat: a move may take nothing and split nothing"
  expect HeapGame.subtraction([-2]) fails reason and "{reason}" == "a move can't take -2 counters"
  expect HeapGame.octal("0.8") fails reason
    and "{reason}" == "an octal code looks like 0.77, with digits from 0 to 7"
}

test "the code 0.77 is Kayles" {
  var from_code = HeapGame.octal("0.77").solver(), by_hand = Solver<Int>.new(games.kayles)
  for row in 0..100 { expect from_code.value(row) == by_hand.value(row) }
}

test "a heap game's solver finds its winning moves" {
  var solver = HeapGame.subtraction([1, 2, 3]).solver()
  heaps: List<grundy.HeapSize> = [21, 8]
  expect solver.winning_moves(heaps).map(move => move.applied_to(heaps)) == [[20, 8], [21, 5]]
}

test "Dawson's chess has its published values" {
  expect HeapGame.octal("0.137").values(18)
    == [0, 1, 1, 2, 0, 3, 1, 1, 0, 3, 3, 2, 2, 4, 0, 5, 2, 2]
}

expect HeapGame.octal("0.77").values(0).is_empty()

test "an octal game's values are its solver's" (may_only_split: Bool, digits: Digits) {
  game = HeapGame.octal(octal_code(may_only_split, digits))
  var solver = game.solver()
  expect game.values(80) == List.filled_by(80, heap => solver.value(heap))
}
