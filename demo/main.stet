// Plays Cram, where players take turns laying a domino on two free squares, and whoever lays the
// last one wins. Then it finds the patterns of some heap games.

import grundy { HeapGame, Solver }

const rows = 3
const columns = 6

// A row and a column.
type Square = (Int, Int)

// A piece is a connected region of free squares. It's sorted, so that equal regions share a value.
type Region = List<Square>

fn lay_domino(region: Region) -> List<List<Region>> {
  var moves = List<List<Region>>()
  for (row, column) in region {
    for other in [(row, column + 1), (row + 1, column)] {
      if region.has(other) {
        moves.push(regions(region.filter(square => square != (row, column) and square != other)))
      }
    }
  }

  moves
}

fn regions(squares: [Square]) -> List<Region> {
  var unseen = Set.of(squares), found = List<Region>()
  for first in squares {
    if not unseen.swap_remove(first) { continue }
    var region = Region(), frontier: List<Square> = [first]
    while frontier.pop() is some((row, column)) {
      region.push((row, column))
      for next in [(row - 1, column), (row + 1, column), (row, column - 1), (row, column + 1)] {
        if unseen.swap_remove(next) { frontier.push(next) }
      }
    }

    found.push(region.sorted())
  }

  found
}

fn draw(position: [Region]) {
  for row in 0..rows {
    marks = List.filled_by(columns, column => {
      if position.any(region => region.has((row, column))) { "." } else { "#" }
    })

    Console.print("  {marks.join(" ")}")
  }
}

fn play_cram() {
  var solver = Solver<Region>.new(lay_domino)
  var position = regions(List.filled_by(rows * columns, n => (n / columns, n % columns)))
  Console.print("Cram on {rows} by {columns} is a win for the {solver.winner(position)} player.")

  var player = "First", waiting = "Second"
  while choose_move(edit solver, position) is some(move) {
    position = move.applied_to(position)
    values = position.map(region => solver.value(region))
    Console.print(
      "{player} leaves regions worth {values}: {solver.combined_value(position)} in all"
    )
    draw(position)
    swap(edit player, edit waiting)
  }

  Console.print("{player} can't move, and loses.")
}

// A winning move if there is one, or else the first that's legal.
fn choose_move(edit solver: Solver<Region>, position: [Region]) -> grundy.Move<Region>? {
  if solver.winning_moves(position).first() is some(move) { return move }
  for at, region in position {
    if lay_domino(region).first() is some(leaves) { return grundy.Move { at, choice: 0, leaves } }
  }

  none
}

fn print_pattern(name: Str, game: HeapGame) {
  max_terms = 2000
  pattern = game.pattern(max_terms) else {
    Console.print("{name}: no pattern is proven by {max_terms} terms.")
    return
  }

  Console.print(
    "{name}: period {pattern.period} from heap {pattern.start}, proven by {pattern.terms_checked()} terms."
  )

  Console.print("  A heap of a trillion is worth {pattern.value(1_000_000_000_000)}.")
}

fn main() {
  play_cram()
  Console.print("")
  print_pattern("Take 1, 3 or 4", HeapGame.subtraction([1, 3, 4]))
  print_pattern("Kayles", HeapGame.octal("0.77"))
  print_pattern("Treblecross", HeapGame.octal("0.007"))
}
