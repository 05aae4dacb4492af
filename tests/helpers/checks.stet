// The helpers that the scripts in test/ need, which can't import a .tests file.

pub fn confirm(is_true: Bool, what: Str) {
  if not is_true { panic("wrong answer for {what}") }
}

// Whether each piece has a move that leaves the next, and the last has one that leaves the first.
pub fn is_cycle<Piece: Equal>(moves_of: fn(Piece) -> List<List<Piece>>, cycle: [Piece]) -> Bool {
  for at, piece in cycle {
    if not moves_of(piece).any(leaves => leaves.has(cycle[(at + 1) % cycle.size])) { return false }
  }

  not cycle.is_empty()
}
