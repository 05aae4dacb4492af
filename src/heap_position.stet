// Plays heaps of any size, from several games at once, by their patterns.

import ./cuts
import ./game_heap { GameHeap }
import ./heap_game { HeapSize }
import ./lemmas/list_is_right
import ./solver { Player }
import ./spec/best_stall
import ./spec/position_moves { accepts, page_of }
import ./spec/position_values { total }
import ./spec/winning_list { all_winning, in_first_heaps, listed_before }
import ./stalling
import ./values { Value }

// Heaps that are played side by side. A move is made in one of them, by the rules of its own game.
pub type HeapPosition { pub readonly heaps: List<GameHeap> }

// A move in a position of heaps.
pub data HeapMove {
  // The index of the heap to play in.
  at: Size,
  // How many counters to take from it.
  taken: HeapSize,
  // The sizes of the heaps that take its place, with the smaller first.
  leaves: List<HeapSize>,
}

// A number of moves. Any Int that isn't negative is one. It's wider so that a page can start
// anywhere, even among more moves than an Int can count.
pub type MoveCount = i128 where it >= 0

// Why a move was refused.
pub type IllegalMove = no_such_heap | not_allowed

IllegalMove is Shown {
  fn text(self) -> Text {
    match self {
      :no_such_heap => "the position has no heap at that index"
      :not_allowed => "that heap's game has no move that leaves those sizes"
    }
  }
}

// A position has more winning moves than an Int can count.
pub data TooManyMoves {}

TooManyMoves is Shown {
  fn text(self) -> Text { "there are too many winning moves to count in an Int" }
}

// The heaps keep their order, and a move names one by its index.
pub fn HeapPosition.new(take heaps: List<GameHeap>) -> HeapPosition {
  claim result.heaps == heaps

  HeapPosition { heaps }
}

// The exclusive or of the heaps' values.
pub fn HeapPosition.combined_value(self) -> Value {
  claim result == total(@heaps)

  var combined: Value = 0
  for heap in @heaps { combined ^= heap.value() }
  combined
}

// Who wins with perfect play.
pub fn HeapPosition.winner(self) -> Player {
  claim (result == :second) == (total(@heaps) == 0)
  claim (result == :second) == all_winning(self).is_empty()

  proof list_is_right.is_empty_at_zero(self)
  if @combined_value() == 0 { :second } else { :first }
}

// The exact number of winning moves.
pub fn HeapPosition.winning_move_count(self) -> Int fails TooManyMoves {
  claim fails == (all_winning(self).size > Int.max_value())
  claim if succeeds { result == all_winning(self).size }
  claim never panics

  combined = @combined_value()
  proof list_is_right.is_empty_at_zero(self)
  if combined == 0 { return 0 }

  var count = 0
  for at, heap in @heaps {
    invariant count == in_first_heaps(self, at).size

    for done, rule in heap.game().rules {
      invariant count == listed_before(self, at, done).size

      proof list_is_right.comes_next(self, at, done)

      // A move wins if what it leaves cancels the other heaps.
      winning = cuts.find(heap.pattern.value, heap.size, rule, combined ^ heap.value())
      count = count.checked_add(winning.count) else fail TooManyMoves {}
    }
  }

  count
}

// A page of the winning moves: up to `limit` of them, after the first `skip`. They come in a
// solver's order: by heap, by the count taken, by how many heaps they leave, and then from the
// least even split.
pub fn HeapPosition.winning_moves(self, skip: MoveCount, limit: MoveCount) -> List<HeapMove> {
  claim result == page_of(all_winning(self), skip, limit)
  claim every move in result { position_moves.wins(@heaps, move) }
  claim never panics

  combined = @combined_value()
  proof list_is_right.is_the_winning_moves(self)
  proof list_is_right.is_empty_at_zero(self)
  if combined == 0 { return [] }

  var page = List<HeapMove>(), to_skip = skip
  for at, heap in @heaps {
    invariant page == page_of(in_first_heaps(self, at), skip, limit)
    invariant to_skip == max(skip - in_first_heaps(self, at).size, 0)

    for done, rule in heap.game().rules {
      invariant page == page_of(listed_before(self, at, done), skip, limit)
      invariant to_skip == max(skip - listed_before(self, at, done).size, 0)

      proof list_is_right.comes_next(self, at, done)
      if page.size == limit { return page }

      winning = cuts.find(heap.pattern.value, heap.size, rule, combined ^ heap.value())
      from = Int(min(to_skip, winning.count))
      to = from + Int(min(limit - page.size, winning.count - from))
      to_skip -= from
      spec earlier = page
      spec moves = winning_list.by_rule(at, heap, rule, combined ^ heap.value())
      for index in from..to {
        invariant page == earlier + moves[from..index]

        leaves = cuts.leaves(heap.size - rule.count, winning.at(index))
        page.push(HeapMove { at, taken: rule.count, leaves })
      }
    }
  }

  page
}

// One legal move to play, or none if the game is over. It's the first winning move, if there is
// one. Otherwise it stalls in the largest heap that has a move, the first of equals: it takes one
// counter and leaves the rest whole, or if the game doesn't allow that, makes that heap's first
// move.
pub fn HeapPosition.move_to_play(self) -> HeapMove? {
  claim (result is none) == every move: HeapMove { not position_moves.is_legal(@heaps, move) }
  claim if total(@heaps) != 0 {
    result is some(move) and position_moves.wins(@heaps, move) and move == all_winning(self)[0]
  } else if result is some(move) {
    best_stall.is_best(@heaps, move)
  }

  claim never panics

  proof list_is_right.is_empty_at_zero(self)
  [move] = @winning_moves(skip: 0, limit: 1) else return stalling.find(@heaps)
  move
}

// The position after any legal move, winning or not. The heaps that it leaves take the place of the
// one at that index, in the order given, and keep its game.
pub fn HeapPosition.after(self, at: Int, leaves: [Int]) -> HeapPosition fails IllegalMove {
  claim never panics
  claim if at < 0 or at >= @heaps.size {
    fails IllegalMove(:no_such_heap)
  } else if not accepts(@heaps[at], leaves) {
    fails IllegalMove(:not_allowed)
  } else {
    succeeds and result.heaps == position_values.after(@heaps, at, leaves)
  }

  heap = @heaps.get(at) else fail :no_such_heap
  if not heap.game().has_move(heap.size, leaves) { fail :not_allowed }

  left = leaves.map(size => GameHeap(heap.pattern, size))
  HeapPosition { heaps: @heaps[..at] + left + @heaps[at + 1..] }
}
