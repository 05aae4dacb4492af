import grundy { GameHeap, HeapGame, HeapMove, HeapPosition, HeapSize }
import ./helpers/heaps { heaps_of, largest, move, proven, three_games }

test "an empty heap keeps its index, and a winning move leaves no reply" {
  pattern = proven(HeapGame.subtraction([1, 2, 3]))
  position = HeapPosition.new([GameHeap(pattern, 0), GameHeap(pattern, 1_000_000_000_001)])
  expect position.combined_value() == 1 and position.winner() == :first
  moves = position.winning_moves(skip: 0, limit: largest)
  expect moves == [move(1, 1, [1_000_000_000_000])]

  next = position.after(moves[0].at, moves[0].leaves)
  expect next.combined_value() == 0 and next.winner() == :second
  expect next.winning_move_count() == 0
  expect next.winning_moves(each(0, 1), each(0, 1, largest)).is_empty()
}

test "a page is short only at the end, and empty past it" {
  position = heaps_of("0.77", [1_000_000_000_000])
  expect position.winning_moves(0, 3) == [
    move(0, 2, [1, 999_999_999_997]),
    move(0, 2, [7, 999_999_999_991]),
    move(0, 2, [9, 999_999_999_989]),
  ]
  expect position.winning_moves(83_333_333_336, 5) == [
    move(0, 2, [499_999_999_993, 500_000_000_005]),
    move(0, 2, [499_999_999_999, 499_999_999_999]),
  ]
  expect position.winning_moves(each(83_333_333_338, largest), each(1, largest)).is_empty()
  expect position.winning_moves(each(0, 7), 0).is_empty()
}

test "the largest page can be asked for when there are few moves" {
  position = heaps_of("0.77", [1_000_000_000_000, 5])
  expect position.winning_moves(0, largest)
    == [move(0, 2, [3, 999_999_999_995]), move(0, 2, [39, 999_999_999_959]), move(1, 1, [4])]
  expect position.winning_moves(2, largest) == [move(1, 1, [4])]
  expect position.winning_moves(2, i128.max_value()) == [move(1, 1, [4])]
}

test "each heap gets the moves of its own game" {
  expect three_games().winning_moves(0, 4) == [
    move(0, 4, [999_999_996]),
    move(1, 2, [5]),
    move(1, 3, [1, 3]),
    move(2, 1, [1, 999_999_999_998]),
  ]
}

test "a split that takes nothing comes first, and an even one comes once" {
  half = 500_000_000_000_000_000
  position = heaps_of("4.3", [2 * half])
  expect position.winning_moves(0, 1) == [move(0, 0, [2, 999_999_999_999_999_998])]
  expect position.winning_moves(half - 2, 3)
    == [move(0, 0, [half, half]), move(0, 1, [999_999_999_999_999_999])]
}

test "every move is on some page, even if there are too many to count" {
  position = heaps_of("0.77", [largest, largest, largest])
  leaves: List<HeapSize> = [27, 9_223_372_036_854_775_779]
  expect position.winning_moves(0, 1) == [move(0, 1, leaves)]
  expect position.winning_moves(7_686_143_364_045_646_478, 1) == [move(2, 1, leaves)]
  expect position.winning_moves(largest, 2)[1..] == position.winning_moves(i128(largest) + 1, 1)

  per_heap: i128 = 3_843_071_682_022_823_239
  last = heaps_of("0.77", [largest]).winning_moves(per_heap - 1, 1)[0]
  expect position.winning_moves(3 * per_heap - 1, 5) == [HeapMove { ..last, at: 2 }]
  expect position.winning_moves(i128.max_value(), i128.max_value()).is_empty()
}
