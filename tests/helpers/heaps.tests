// The heap games and positions of heaps that the tests play.

import grundy { GameHeap, HeapGame, HeapMove, HeapPosition, HeapSize, Pattern }

pub const largest = Int.max_value()

// A generated octal game.
pub type Digits = List<u8> where 1 <= it.size <= 5

pub fn octal_code(may_only_split: Bool, digits: Digits) -> Text {
  "{if may_only_split { 4 } else { 0 }}.{digits.map(digit => "{digit % 8}").join("")}"
}

pub fn proven(game: HeapGame) -> Frozen<Pattern> {
  Frozen.of(game.pattern(1000) else panic("no pattern"))
}

// Those of the octal games with two digits after the point whose pattern is found in 200 terms.
pub fn two_digit_patterns() -> List<Frozen<Pattern>> {
  var patterns = List<Frozen<Pattern>>()
  for whole in [0, 4] {
    for digits in 0..64 {
      game = HeapGame.octal("{whole}.{digits.to_radix(8, 2)}")
      if game.pattern(200) is some(pattern) { patterns.push(Frozen.of(pattern)) }
    }
  }

  patterns
}

// A position whose heaps are all in one octal game.
pub fn heaps_of(code: Text, sizes: [HeapSize]) -> HeapPosition {
  pattern = proven(HeapGame.octal(code))
  HeapPosition.new(sizes.map(size => GameHeap(pattern, size)))
}

pub fn move(at: Size, taken: HeapSize, leaves: [HeapSize]) -> HeapMove {
  HeapMove { at, taken, leaves }
}

// Take 1, 3 or 4, beside Dawson's chess and Kayles.
pub fn three_games() -> HeapPosition {
  HeapPosition.new([
    GameHeap(proven(HeapGame.subtraction([1, 3, 4])), 1_000_000_000),
    GameHeap(proven(HeapGame.octal("0.137")), 7),
    GameHeap(proven(HeapGame.octal("0.77")), 1_000_000_000_000),
  ])
}

// A generated position, small enough for a solver.
pub data HeapSketch { may_only_split: Bool, digits: Digits, size: u8 }
pub type PositionSketch = List<HeapSketch> where it.size <= 4

// Kayles stands in for any game whose pattern isn't found.
pub fn position_of(sketch: PositionSketch) -> HeapPosition {
  HeapPosition.new(sketch.map(heap => {
    game = HeapGame.octal(octal_code(heap.may_only_split, heap.digits))
    GameHeap(
      proven(if game.pattern(200) is none { HeapGame.octal("0.77") } else { game }),
      heap.size,
    )
  }))
}
