// The games that the tests play.

import grundy { GameHeap, HeapGame, HeapMove, HeapPosition, HeapSize, Pattern }

pub fn nim(heap: Int) -> List<List<Int>> {
  List.filled_by(heap, left => if left == 0 { List<Int>() } else { [left] })
}

// Knock down one pin of a row, or two that are side by side.
pub fn kayles(row: Int) -> List<List<Int>> {
  var moves = List<List<Int>>()
  for pins in 1..=min(2, row) {
    for left in 0..=row - pins { moves.push([left, row - pins - left]) }
  }

  moves
}

pub fn take_up_to(heap: Int, most: Int) -> List<List<Int>> {
  List.filled_by(min(heap, most), index => [heap - index - 1].list())
}

// A game that's written out in full, with each piece's moves at its own index.
pub fn listed(piece: Int, rules: [List<List<Int>>]) -> List<List<Int>> { rules[piece] }

// A generated game, small enough to play out by brute force.
pub type MoveSketch = List<u8> where it.size <= 2
pub type PieceSketch = List<MoveSketch> where it.size <= 4
pub type Sketch = List<PieceSketch> where 1 <= it.size <= 5

// Rules in which a move may leave any piece.
pub fn any_rules(sketch: Sketch) -> List<List<List<Int>>> {
  sketch.map(moves => moves.map(leaves => leaves.map(pick => Int(pick) % sketch.size)))
}

// Rules in which a move only leaves pieces with lower numbers, so that play always ends.
pub fn ending_rules(sketch: Sketch) -> List<List<List<Int>>> {
  var rules = any_rules(sketch)
  for piece, edit moves in rules {
    for edit leaves in moves { leaves.retain(left => left < piece) }
  }

  rules
}

// A generated octal game.
pub type Digits = List<u8> where 1 <= it.size <= 5

pub fn octal_code(may_only_split: Bool, digits: Digits) -> Text {
  "{if may_only_split { 4 } else { 0 }}.{digits.map(digit => "{digit % 8}").join("")}"
}

pub fn proven(game: HeapGame) -> Frozen<Pattern> {
  Frozen.of(game.pattern(1000) else panic("no pattern"))
}

// A position whose heaps are all in one octal game.
pub fn heaps_of(code: Text, sizes: [HeapSize]) -> HeapPosition {
  pattern = proven(HeapGame.octal(code))
  HeapPosition.new(sizes.map(size => GameHeap(pattern, size)))
}

pub fn move(at: Size, taken: HeapSize, leaves: [HeapSize]) -> HeapMove {
  HeapMove { at, taken, leaves }
}

// Take 1, 3 or 4, beside Dawson's chess and Kayles.
pub fn three_games() -> HeapPosition {
  HeapPosition.new([
    GameHeap(proven(HeapGame.subtraction([1, 3, 4])), 1_000_000_000),
    GameHeap(proven(HeapGame.octal("0.137")), 7),
    GameHeap(proven(HeapGame.octal("0.77")), 1_000_000_000_000),
  ])
}

// A generated position, small enough for a solver.
pub data HeapSketch { may_only_split: Bool, digits: Digits, size: u8 }
pub type PositionSketch = List<HeapSketch> where it.size <= 4

// Kayles stands in for any game whose pattern isn't found.
pub fn position_of(sketch: PositionSketch) -> HeapPosition {
  HeapPosition.new(sketch.map(heap => {
    game = HeapGame.octal(octal_code(heap.may_only_split, heap.digits))
    GameHeap(
      proven(if game.pattern(200) is none { HeapGame.octal("0.77") } else { game }),
      heap.size,
    )
  }))
}
