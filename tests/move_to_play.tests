import grundy { GameHeap, HeapGame, HeapMove, HeapPosition, HeapSize, TooManyMoves }
import ./helpers/heaps {
  PositionSketch, heaps_of, largest, move, position_of, proven, three_games, two_digit_patterns,
}

const trillion = 1_000_000_000_000

fn played(position: HeapPosition) -> HeapPosition {
  given = position.move_to_play() else panic("the game is over")
  position.after(given.at, given.leaves)
}

test "a player who can win gets the first winning move" {
  expect heaps_of("0.77", [trillion]).move_to_play() == move(0, 2, [1, 999_999_999_997])
  expect three_games().move_to_play() == move(0, 4, [999_999_996])
}

test "a losing player takes one counter from the first of the largest heaps" {
  position = heaps_of("0.77", [trillion, trillion])
  expect position.winner() == :second and position.winning_move_count() == 0
  expect position.move_to_play() == move(0, 1, [999_999_999_999])

  next = played(position)
  expect next.move_to_play() == move(0, 2, [999_999_999_997])
  expect played(next).winner() == :second
}

test "the largest heap may be in any of the games" {
  position = HeapPosition.new([
    GameHeap(proven(HeapGame.octal("0.77")), 1),
    GameHeap(proven(HeapGame.subtraction([1, 2, 3])), trillion + 1),
    GameHeap(proven(HeapGame.subtraction([1, 3, 4])), 7),
  ])
  expect position.winner() == :second
  expect position.move_to_play() == move(1, 1, [trillion])
  expect played(position).move_to_play() == move(0, 1, [])
}

test "both players can play the moves that they're given, until there's none" {
  var position = heaps_of("0.77", [0, 2, 2])
  for expected in [move(1, 1, [1]), move(2, 1, [1]), move(1, 1, []), move(1, 1, [])] {
    expect position.move_to_play() == expected
    position = played(position)
  }

  expect position.heaps.map(heap => heap.size) == [0]
  expect position.move_to_play() is none
  expect HeapPosition.new([]).move_to_play() is none
}

test "the largest heaps get a move, even if there are too many to count" {
  position = heaps_of("0.77", [largest, largest, largest])
  expect position.winning_move_count() fails TooManyMoves {}
  expect position.move_to_play() == move(0, 1, [27, 9_223_372_036_854_775_779])
  expect heaps_of("0.77", [largest, largest]).move_to_play() == move(0, 1, [largest - 1])
}

// Two equal heaps are always a loss for the player to move.
fn stall_in_a_pair(code: Text, size: HeapSize) -> HeapMove? {
  heaps_of(code, [size, size]).move_to_play()
}

test "one counter is taken even if the game lists a split that takes none first" {
  expect stall_in_a_pair("4.3", largest) == move(0, 1, [largest - 1])
}

test "a heap that can't just lose one counter makes its first move" {
  expect stall_in_a_pair("0.137", largest) == move(0, 2, [largest - 2])
  expect stall_in_a_pair("0.137", 2) == move(0, 2, [])
  expect stall_in_a_pair("0.033", trillion) == move(0, 2, [trillion - 2])
  expect stall_in_a_pair("0.4", largest) == move(0, 1, [1, largest - 2])
  expect stall_in_a_pair("4.0", largest) == move(0, 0, [1, largest - 1])
}

test "the game is over when no heap has a move, even if counters are left" {
  expect stall_in_a_pair("0.033", 1) is none
  expect stall_in_a_pair("0.2", 1) is none
  expect stall_in_a_pair("0.4", 2) is none
  expect stall_in_a_pair("0.1", largest) is none
}

test "a larger heap that has no move is passed over" {
  stuck = heaps_of("0.1", [largest]).heaps
  position = HeapPosition.new(stuck + heaps_of("0.77", [3, 5, 5, 3]).heaps + stuck)
  expect position.move_to_play() == move(2, 1, [4])
}

// Chooses from a list of every legal move.
fn plain_move_to_play(position: HeapPosition) -> HeapMove? {
  var legal = List<HeapMove>()
  for at, heap in position.heaps {
    for leaves in heap.game().moves(heap.size) {
      listed = move(at, heap.size - leaves.sum(), leaves)
      if position.after(at, leaves).combined_value() == 0 { return listed }
      legal.push(listed)
    }
  }

  legal.sort_by(listed => -position.heaps[listed.at].size)
  first = try legal.first()
  legal.first_where(
    listed => listed.at == first.at and listed.taken == 1 and listed.leaves.size < 2
  ) else first
}

// Few generated positions are lost, but each one is when it's played beside itself.
test "the move is the one that's chosen from a list of them all" (sketch: PositionSketch) {
  single = position_of(sketch)
  for position in [single, HeapPosition.new(single.heaps + single.heaps)] {
    expect position.move_to_play() == plain_move_to_play(position)
  }
}

test "in every two-digit game with a pattern, the player who can win gets the last move" {
  for pattern in two_digit_patterns() {
    for first in 0..8 {
      for second in 0..8 {
        play_out(HeapPosition.new([GameHeap(pattern, first), GameHeap(pattern, second)]))
      }
    }
  }
}

fn play_out(start: HeapPosition) {
  var position = start, turns = 0
  while plain_move_to_play(position) is some(expected) {
    expect position.move_to_play() == expected
    position = played(position)
    turns += 1
  }

  expect position.move_to_play() is none
  expect (start.winner() == :first) == (turns % 2 == 1)
}
