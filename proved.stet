// This file is only here for its proofs, which are about several calls that a user might make.

import ./grundy { HeapGame, HeapPosition, HeapSize, Move, Pattern, Player, Solver }
import ./src/game_heap { GameHeap }
import ./src/heap_position { HeapMove }
import ./src/lemmas/positions_agree { are_heaps_of, as_heap_move }
import ./src/lemmas/values_agree
import ./src/spec/position_moves { is_legal }

fn look_up(piece: Int, rules: Map<Int, List<List<Int>>>) -> List<List<Int>> {
  rules.get(piece) else []
}

// The solver's claims are proved for each function that the package stores in one, so this gives it
// a game whose rules are any table at all.
pub fn solve(rules: Map<Int, List<List<Int>>>, pieces: [Int]) -> (Player, List<Move<Int>>) {
  var solver = Solver<Int>.new(look_up(_, rules))
  (solver.winner(pieces), solver.winning_moves(pieces))
}

// They're only proved for the calls that are made, so this asks the same of any heap game.
pub fn solve_heaps(game: HeapGame, heaps: [HeapSize]) -> (Player, List<Move<HeapSize>>) {
  var solver = game.solver()
  (solver.winner(heaps), solver.winning_moves(heaps))
}

// A heap game's solver never refuses a heap, and gives it the value that `values` lists.
pub fn solver_matches_values(game: HeapGame, count: Size, heap: HeapSize) -> Bool {
  proved require heap < count and values_agree.can_list_moves(game, heap)
  claim succeeds and result

  var solver = game.solver()
  proof values_agree.no_heap_repeats(game, solver, heap)
  value = solver.value(heap)
  values = game.values(count)
  proof values_agree.solver_matches_values(game, solver, values, heap)
  value == values[heap]
}

// A pattern gives every heap the value that the game's solver does.
pub fn solver_matches_pattern(game: HeapGame, max_terms: Size, heap: HeapSize) -> Bool {
  proved require values_agree.can_list_moves(game, heap)
  claim succeeds and result

  pattern = game.pattern(max_terms) else return true
  var solver = game.solver()
  proof values_agree.no_heap_repeats(game, solver, heap)
  value = solver.value(heap)
  proof values_agree.solver_matches_pattern(game, solver, pattern, heap)
  value == pattern.value(heap)
}

// A position of one game's heaps has the same winner as the game's solver names, and the same moves
// in the same order.
pub fn solver_matches_position(
  position: HeapPosition,
  pattern: Pattern,
  sizes: [HeapSize],
) -> ProofOnly<Bool> {
  proved require are_heaps_of(position.heaps, pattern, sizes)
  claim succeeds and result

  var solver = pattern.game.solver()
  proof positions_agree.none_repeats(solver, position.heaps, pattern, sizes)
  winner = solver.winner(sizes)
  proof positions_agree.same_total(solver, position.heaps, pattern, sizes)
  moves = solver.winning_moves(sizes)
  proof positions_agree.same_winning_moves(solver, position, pattern, sizes, moves)
  has_same_winner = position.winner() == winner
  page = position.winning_moves(0, Int.max_value())
  proof_only(has_same_winner and page == moves.map(move => as_heap_move(sizes, move)))
}

// Each move on a page is accepted, and leaves the other player with no winning move.
pub fn listed_move_wins(position: HeapPosition, skip: grundy.MoveCount) -> Bool {
  claim succeeds and result

  [move] = position.winning_moves(skip, 1) else return true
  next = position.after(move.at, move.leaves)
  next.combined_value() == 0 and next.winner() == :second and next.winning_move_count() == 0
}

// The move to play is always accepted, and a player who could win still does after it.
pub fn given_move_keeps_a_win(position: HeapPosition) -> Bool {
  claim succeeds and result

  is_lost = position.winner() == :second
  move = position.move_to_play() else return is_lost
  next = position.after(move.at, move.leaves)
  is_lost or next.winner() == :second
}

// A player is never left without a move while the position would accept one.
pub fn move_is_given_until_the_end(position: HeapPosition, at: Int, leaves: [Int]) -> Bool {
  claim result

  _ = position.after(at, leaves) catch _ { return true }
  proof accepted_is_legal(position.heaps, at, leaves)
  position.move_to_play() is not none
}

// A move that a position accepts is a legal one, once its smaller heap is put first.
proof fn accepted_is_legal(heaps: [GameHeap], at: Size, leaves: [Int]) {
  require at < heaps.size, position_moves.accepts(heaps[at], leaves)
  claim any move: HeapMove { is_legal(heaps, move) }

  spec ordered: [HeapSize] = match leaves {
    [only] => [only]
    [a, b] => [min(a, b), max(a, b)]
    else => []
  }

  prove is_legal(heaps, HeapMove { at, taken: heaps[at].size - leaves.sum(), leaves: ordered })
}
