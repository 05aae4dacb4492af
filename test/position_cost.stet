// A position's answers mustn't cost more as its heaps grow or more moves are skipped, and its heaps
// mustn't each copy their pattern. So these are played under limits on time and memory.

import grundy { GameHeap, HeapGame, HeapPosition, Pattern }
import tasks { Limits }
import /tests/helpers/checks { confirm }

const huge = 1_000_000_000_000_000_000

// This takes a few milliseconds.
fn play_ten_heaps(pattern: Frozen<Pattern>) {
  position = HeapPosition.new(List.filled_by(10, index => GameHeap(pattern, huge + index)))
  count = position.winning_move_count()
  confirm(position.winner() == :first and count >= 100, "ten heaps")
  for skip in [0, count / 2, count - 7, count] {
    page = position.winning_moves(skip, 50)
    confirm(page.size == min(50, count - skip), "the size of the page at {skip}")
    for move in page {
      confirm(position.after(move.at, move.leaves).winner() == :second, "the page at {skip}")
    }
  }
}

// A copy of the pattern for each heap would take 37 GB.
fn play_many_heaps(pattern: Frozen<Pattern>) {
  position = HeapPosition.new(List.filled(100_001, GameHeap(pattern, Int.max_value())))
  move = position.winning_moves(0, 1)[0]
  confirm(position.after(move.at, move.leaves).winning_move_count() == 0, "100,001 heaps")
}

// Every size comes twice, so the position is lost, and each pair is the largest so far. In 0.127 a
// large heap can't lose just one counter.
fn stall_among_many_heaps(pattern: Frozen<Pattern>) {
  position = HeapPosition.new(List.filled_by(100_000, index => GameHeap(pattern, huge + index / 2)))
  stall = position.move_to_play() else panic("no stalling move")
  confirm(stall.at == 99_998 and stall.taken == 2, "the stalling move")

  next = position.after(stall.at, stall.leaves)
  reply = next.move_to_play() else panic("no reply")
  confirm(next.after(reply.at, reply.leaves).winner() == :second, "the reply to a stalling move")
}

// Tries every move of a heap that's too large for a solver, and whose splits reach the cycle.
fn compare_with_every_move(pattern: Frozen<Pattern>, other: Int) {
  position = HeapPosition.new([GameHeap(pattern, 100_003), GameHeap(pattern, other)])
  var expected = List<(Size, List<grundy.HeapSize>)>()
  for at, heap in position.heaps {
    for leaves in heap.game().moves(heap.size) {
      if position.after(at, leaves).combined_value() == 0 { expected.push((at, leaves)) }
    }
  }

  found = position.winning_moves(0, Int.max_value()).map(move => (move.at, move.leaves))
  confirm(
    found == expected and position.winning_move_count() == found.size,
    "a heap beside {other}",
  )
}

fn compare_with_solver(pattern: Frozen<Pattern>, sizes: [grundy.HeapSize]) {
  var solver = pattern.game.solver()
  position = HeapPosition.new(sizes.map(size => GameHeap(pattern, size)))
  expected = solver.winning_moves(sizes).map(move => (move.at, move.leaves))
  found = position.winning_moves(0, Int.max_value()).map(move => (move.at, move.leaves))
  confirm(found == expected and not found.is_empty(), "the moves that a solver gives")
  confirm(position.winner() == solver.winner(sizes), "the winner that a solver names")
}

fn main() {
  pattern = Frozen.of(HeapGame.octal("0.127").pattern(100_000) else panic("no pattern"))
  tasks.isolated(limits: Limits { cpu: :total(2s), memory: 32 << 20 }, () => {
    play_ten_heaps(pattern)
    play_many_heaps(pattern)
    stall_among_many_heaps(pattern)
  })

  for other in 0..20 { compare_with_every_move(pattern, other) }
  compare_with_solver(pattern, [3000, 2001, 17])
}
