// The games that the tests give to a solver.

pub fn nim(heap: Int) -> List<List<Int>> {
  List.filled_by(heap, left => if left == 0 { List<Int>() } else { [left] })
}

// Knock down one pin of a row, or two that are side by side.
pub fn kayles(row: Int) -> List<List<Int>> {
  var moves = List<List<Int>>()
  for pins in 1..=min(2, row) {
    for left in 0..=row - pins { moves.push([left, row - pins - left]) }
  }

  moves
}

pub fn take_up_to(heap: Int, most: Int) -> List<List<Int>> {
  List.filled_by(min(heap, most), index => [heap - index - 1].list())
}

// A game that's written out in full, with each piece's moves at its own index.
pub type Rules = List<List<List<Int>>>

pub fn listed(piece: Int, rules: Rules) -> List<List<Int>> { rules[piece] }

// A generated game, small enough to play out by brute force.
pub type MoveSketch = List<u8> where it.size <= 2
pub type PieceSketch = List<MoveSketch> where it.size <= 4
pub type Sketch = List<PieceSketch> where 1 <= it.size <= 5

// Rules in which a move may leave any piece.
pub fn any_rules(sketch: Sketch) -> Rules {
  sketch.map(moves => moves.map(leaves => leaves.map(pick => Int(pick) % sketch.size)))
}

// Rules in which a move only leaves pieces with lower numbers, so that play always ends.
pub fn ending_rules(sketch: Sketch) -> Rules {
  var rules = any_rules(sketch)
  for piece, edit moves in rules {
    for edit leaves in moves { leaves.retain(left => left < piece) }
  }

  rules
}
