import grundy { HeapGame, HeapPosition, HeapSize }
import ./helpers/heaps { heaps_of, largest, three_games }

fn sizes(position: HeapPosition) -> List<Int> { position.heaps.map(heap => Int(heap.size)) }

test "a split takes its heap's place in the order given, and keeps its game" {
  (first, second) = each((1, 3), (3, 1))
  next = three_games().after(1, [first, second])
  expect sizes(next) == [1_000_000_000, first, second, 1_000_000_000_000]
  expect next.heaps.map(heap => copy heap.game())
    == ["0.3033", "0.137", "0.137", "0.77"].map(code => HeapGame.octal(code))
  expect next.combined_value() == 0
}

test "a legal move is accepted even if it loses" {
  expect three_games().after(1, [4]).combined_value() == 3
}

test "a move that its heap's game doesn't allow is refused" {
  moves: List<(Int, List<Int>)> = [
    (1, [6]),
    (1, [7]),
    (1, [0, 4]),
    (1, []),
    (0, [999_999_998]),
    (2, [largest, largest]),
    (2, [1, 1, 999_999_999_997]),
    (2, [-1, 1_000_000_000_000]),
    (2, [Int.min_value(), Int.min_value() + 999_999_999_999]),
  ]

  for (at, leaves) in moves { expect three_games().after(at, leaves) fails :not_allowed }
}

test "an index that isn't there is refused" {
  expect three_games().after(each(3, -1, largest, Int.min_value()), []) fails :no_such_heap
  expect HeapPosition.new([]).after(0, []) fails :no_such_heap
}

test "a move that's refused says why" {
  position = heaps_of("0.77", [5])
  expect position.after(1, [4]) fails reason
    and "{reason}" == "the position has no heap at that index"
  expect position.after(0, [1]) fails reason
    and "{reason}" == "that heap's game has no move that leaves those sizes"
}

test "the largest heap can be split" {
  expect sizes(heaps_of("4.3", [largest]).after(0, [largest - 1, 1])) == [largest - 1, 1]
}

test "a move is accepted exactly when its game lists it, and changes no other heap" {
  code = each("0.77", "0.137", "4.3", "0.4", "0.1", "0.02", "0.52")
  var tries: List<List<Int>> = [[]]
  for a in -1..10 {
    tries.push([a])
    for b in -1..10 { tries.append([[a, b], [a, b, 1]]) }
  }

  for size in 0..9 {
    position = heaps_of(code, [0, size, 5])
    listed = HeapGame.octal(code).moves(size).map(leaves => leaves.map(left => Int(left)))
    for leaves in tries {
      if listed.has(leaves.sorted()) {
        expect sizes(position.after(1, leaves)) == [0] + leaves + [5]
      } else {
        expect position.after(1, leaves) fails :not_allowed
      }
    }
  }
}

test "a game's listed moves can be made as they are" {
  for leaves in HeapGame.octal("0.77").moves(6) {
    expect heaps_of("0.77", [6]).after(0, leaves) succeeds
  }
}
