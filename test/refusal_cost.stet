// A question that has no answer has to be turned down promptly, so each of these is asked under
// limits on time and memory.

import grundy { HeapGame, Solver }
import tasks { Limits }
import /tests/helpers/checks { confirm, is_cycle }

fn confirm_promptly(what: Str, is_right: concurrent fn() -> Bool) {
  limits = Limits { cpu: :total(10s), memory: 1 << 30 }
  confirm(tasks.isolated(limits: limits, is_right), what)
}

fn ask_for_patterns() {
  game = HeapGame.subtraction([1, 1_000_000_000_000])
  for max_terms in [1_000_000_000, 1_000_000_000_000] {
    confirm_promptly("a pattern within {max_terms} terms", () => game.pattern(max_terms) is none)
  }
}

// The cycle that the position is refused for, which is empty if it's answered.
fn refusal<Piece: Key + Copy + Owned>(edit solver: Solver<Piece>, pieces: [Piece]) -> List<Piece> {
  _ = solver.combined_value(pieces) catch repeats { return repeats.cycle }
  []
}

// Take one or two counters, or refill a heap of 1 to 2. A negative piece gains one or two instead.
fn refill(heap: Int) -> List<List<Int>> {
  match heap {
    -1 => [[0]]
    0 => []
    1 => [[0], [2]]
    else => [[heap - heap.sign()], [heap - 2 * heap.sign()]]
  }
}

fn refills_are_refused(heaps: [Int]) -> Bool {
  var solver = Solver<Int>.new(refill)
  for heap in heaps {
    if (refusal(edit solver, [heap]).sorted() == [1, 2]) != (heap > 0) { return false }
  }

  values = [0, -100_000, -99_999].map(piece => solver.value(piece)) catch _ { return false }
  values == [0, 1, 0] and refusal(edit solver, [-100_000, 7]).sorted() == [1, 2]
}

fn ask_for_tables() {
  heaps = List.filled_by(100_001, heap => heap)
  confirm_promptly("refills going up", () => refills_are_refused(heaps))
  confirm_promptly("refills going down", () => refills_are_refused(heaps.reversed()))
}

// A move takes one of the counts, and heap 0 can pass. If `side_line` isn't 0, the first move from
// each heap starts a line of that many negative pieces.
fn pass_at_the_bottom(heap: Int, takes: [Int], side_line: Int) -> List<List<Int>> {
  if heap < 0 {
    return if heap == -side_line { [] } else { [[heap - 1]] }
  }

  var moves = takes.map(count => [max(heap - count, 0)].list())
  if side_line > 0 { moves.insert(0, [-1]) }
  moves
}

// A whole table should cost about as much as one search, wherever that search finds the cycle and
// in whatever order the heaps come.
fn ask_for_tables_of_every_kind() {
  count = 50_000
  for takes in [[1, 2], [2, 1], [7, 3]] {
    for side_line in [0, 100, Int.max_value()] {
      for stride in [1, -1, 101, -101, 30_011] {
        confirm_promptly("takes {takes}, a line of {side_line} and a stride of {stride}", () => {
          var solver = Solver<Int>.new(pass_at_the_bottom(_, takes, side_line))
          heaps = List.filled_by(count, turn => (turn * stride).floor_mod(count))
          heaps.all(heap => refusal(edit solver, [heap]) == [0])
        })
      }
    }
  }
}

// Whether a new solver names a real cycle. In these games, play can reach every piece that has one.
fn is_refused<Piece: Key + Copy + Owned>(
  take moves_of: fn(Piece) -> List<List<Piece>>,
  pieces: [Piece],
) -> Bool {
  var solver = Solver<Piece>.new(moves_of)
  is_cycle(moves_of, refusal(edit solver, pieces))
}

// Each of these games is told where to list one of its moves.
type Place = first | middle | last

fn with_move<Piece: Owned>(
  take moves: List<List<Piece>>,
  place: Place,
  take left: Piece,
) -> List<List<Piece>> {
  at = match place {
    :first => 0
    :middle => moves.size / 2
    :last => moves.size
  }

  moves.insert(at, [left])
  moves
}

fn put_or_take(heap: Int, place: Place) -> List<List<Int>> {
  square = heap.isqrt() * heap.isqrt()
  if heap == 0 { [] } else { with_move([[heap - square]], place, heap + square) }
}

fn double_or_take(heap: Int, place: Place) -> List<List<Int>> {
  if heap == 0 { [] } else { with_move([[heap - 1]], place, heap * 2) }
}

fn add_or_erase(word: Text, place: Place) -> List<List<Text>> {
  adds = "abcdefghijklmnopqrstuvwxyz".char_list().map(letter => ["{word}{letter}"].list())
  if word.size < 3 { adds } else { with_move(adds, place, word[..word.size - 3]) }
}

fn add_or_take_any(heap: Int, place: Place) -> List<List<Int>> {
  with_move(List.filled_by(heap, left => [left].list()), place, heap + 1)
}

fn ask_about_endless_games() {
  for place in [Place.first, Place.last] {
    confirm_promptly("put or take a square", () => {
      var solver = Solver<Int>.new(put_or_take(_, place))
      (solver.value(0) catch _ { return false }) == 0
        and List.filled_by(100, n => n + 1).all(heap => is_refused(put_or_take(_, place), [heap]))
    })

    confirm_promptly("double or take one", () => {
      List.filled_by(20, n => n + 1).all(heap => is_refused(double_or_take(_, place), [heap]))
    })
  }

  for place in Place.all {
    confirm_promptly("the word game", () => is_refused<Text>(add_or_erase(_, place), ["cat"]))
    confirm_promptly("two words", () => is_refused<Text>(add_or_erase(_, place), ["cat", "dog"]))
  }

  for heap in [5000, 10_000] {
    for place in [Place.first, Place.last] {
      confirm_promptly("add one or take any", () => is_refused(add_or_take_any(_, place), [heap]))
    }
  }
}

// A negative piece can only pass, and any other is a Nim heap.
fn nim_or_pass(piece: Int) -> List<List<Int>> {
  if piece < 0 { [[piece]] } else { List.filled_by(piece, left => [left].list()) }
}

// Solving the heap first would take minutes.
fn ask_about_a_pass_after_a_large_heap() {
  message = tasks.isolated(limits: Limits { cpu: :total(1s) }, () => {
    var solver = Solver<Int>.new(nim_or_pass)
    _ = solver.combined_value([200_000, -1]) catch repeats {
      if repeats.cycle == [-1] { return "{repeats}" }
    }

    ""
  })

  confirm(
    message == "the game can repeat: a piece comes back after 1 move",
    "a pass after a large heap",
  )
}

fn main() {
  ask_about_a_pass_after_a_large_heap()
  ask_about_endless_games()
  ask_for_patterns()
  ask_for_tables_of_every_kind()
  ask_for_tables()
}
