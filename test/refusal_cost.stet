// A question that has no answer has to be turned down promptly, so each of these is asked under
// limits on time and memory.

import grundy { HeapGame, Solver }
import tasks { Limits }

fn confirm_promptly(what: Str, is_right: concurrent fn() -> Bool) {
  limits = Limits { cpu: :total(10s), memory: 1 << 30 }
  if not tasks.isolated(limits: limits, is_right) { panic("wrong answer for {what}") }
}

fn ask_for_patterns() {
  game = HeapGame.subtraction([1, 1_000_000_000_000])
  for max_terms in [1_000_000_000, 1_000_000_000_000] {
    confirm_promptly("a pattern within {max_terms} terms", () => game.pattern(max_terms) is none)
  }
}

// The cycle that the position is refused for, which is empty if it's answered.
fn refusal<Piece: Key + Copy + Owned>(edit solver: Solver<Piece>, pieces: [Piece]) -> List<Piece> {
  _ = solver.combined_value(pieces) catch repeats { return repeats.cycle }
  []
}

// Take one or two counters, or refill a heap of 1 to 2. A negative piece gains one or two instead.
fn refill(heap: Int) -> List<List<Int>> {
  match heap {
    -1 => [[0]]
    0 => []
    1 => [[0], [2]]
    else => [[heap - heap.sign()], [heap - 2 * heap.sign()]]
  }
}

fn refills_are_refused(heaps: [Int]) -> Bool {
  var solver = Solver<Int>.new(refill)
  for heap in heaps {
    if (refusal(edit solver, [heap]).sorted() == [1, 2]) != (heap > 0) { return false }
  }

  values = [0, -100_000, -99_999].map(piece => solver.value(piece)) catch _ { return false }
  values == [0, 1, 0] and refusal(edit solver, [-100_000, 7]).sorted() == [1, 2]
}

fn ask_for_tables() {
  heaps = List.filled_by(100_001, heap => heap)
  confirm_promptly("refills going up", () => refills_are_refused(heaps))
  confirm_promptly("refills going down", () => refills_are_refused(heaps.reversed()))
}

// A move takes one of the counts, and heap 0 can pass. If `side_line` isn't 0, the first move from
// each heap starts a line of that many negative pieces.
fn pass_at_the_bottom(heap: Int, takes: [Int], side_line: Int) -> List<List<Int>> {
  if heap < 0 {
    return if heap == -side_line { [] } else { [[heap - 1]] }
  }

  var moves = takes.map(count => [max(heap - count, 0)].list())
  if side_line > 0 { moves.insert(0, [-1]) }
  moves
}

// A whole table should cost about as much as one search, wherever that search finds the cycle and
// in whatever order the heaps come.
fn ask_for_tables_of_every_kind() {
  count = 50_000
  for takes in [[1, 2], [2, 1], [7, 3]] {
    for side_line in [0, 100, Int.max_value()] {
      for stride in [1, -1, 101, -101, 30_011] {
        confirm_promptly("takes {takes}, a line of {side_line} and a stride of {stride}", () => {
          var solver = Solver<Int>.new(pass_at_the_bottom(_, takes, side_line))
          heaps = List.filled_by(count, turn => (turn * stride).floor_mod(count))
          heaps.all(heap => refusal(edit solver, [heap]) == [0])
        })
      }
    }
  }
}

fn main() {
  ask_for_patterns()
  ask_for_tables_of_every_kind()
  ask_for_tables()
}
