# grundy
This Stet package tells you who wins a two-player game, and with which moves. It's for games such as Nim, Kayles and Cram, where both players have the same moves, the last to move wins, and the board falls apart into independent pieces.

You write one function, which lists the pieces that each move leaves behind. The package works out one number for each piece, called its Sprague-Grundy number or *value*. It combines those by exclusive or to play any collection of pieces perfectly, since the player to move wins exactly when the combined value isn't zero.

## Solving a game
Make a project, and add the package to it:

```sh
stet new my_game tool empty
cd my_game
stet add PATH/TO/THIS/FOLDER games/grundy
```

Put this in src/main.stet, and run it with `stet run`. The comments show what it prints.

```stet
import games/grundy { HeapGame, Solver }

// Grundy's game: split a heap into two of different sizes.
fn split_unevenly(heap: Int) -> List<List<Int>> {
  var moves = List<List<Int>>()
  for smaller in 1..(heap + 1) / 2 { moves.push([smaller, heap - smaller]) }
  moves
}

fn main() {
  var solver = Solver<Int>.new(split_unevenly)
  position = [5, 6]
  Console.print("{solver.winner(position)}")  // first
  for move in solver.winning_moves(position) {
    Console.print("{move.applied_to(position)}")  // [2, 3, 6] and then [5, 1, 5]
  }

  if HeapGame.octal("0.77").pattern(max_terms: 1000) is some(kayles) {
    Console.print("period {kayles.period} from {kayles.start}")  // period 12 from 71
    Console.print("{kayles.value(1_000_000_000_000)}")  // 1
  }
}
```

So with heaps of 5 and 6, the player to move wins by splitting the 5 into 2 and 3, or the 6 into 1 and 5.

For a larger example, demo/main.stet plays Cram, whose pieces are regions of a board. In this folder, build it with `stet build demo/main.stet -o tmp/demo`, and run `tmp/demo`.

## Any game
A piece can be any value that could be a Map's key, and a position is a list of pieces. The solver visits every piece that play can reach, so make equal pieces compare as equal.

| Call | What it gives |
|-|-|
| `Solver<Piece>.new(moves_of)` | A solver. `moves_of` is a named function, or one with some arguments given, as in `take_up_to(_, 3)`. It returns `[]` if a piece has no moves, and `[[]]` if its one move leaves nothing. |
| `solver.value(piece)` | The piece's value. |
| `solver.combined_value(pieces)` | The exclusive or of their values. |
| `solver.winner(pieces)` | `:first` if the player to move wins, or else `:second`. |
| `solver.winning_moves(pieces)` | All the winning moves. Each has the piece's index `at`, its `choice` among that piece's moves, and the pieces that it `leaves`. |
| `move.applied_to(pieces)` | The position after the move. |

If play from the pieces that you ask about could bring a piece back, the call fails with `Repeats`, whose `cycle` shows how. The solver still answers for other positions.

## Heap games with limited takes
In these games, a move takes one of a fixed list of counts from one heap, and may be allowed to split what's left in two. They're known as finite octal games. Their values often settle into a repeating pattern, which the package can find and prove.

| Call | What it gives |
|-|-|
| `HeapGame.subtraction([1, 3, 4])` | The game where a move takes one of those counts from a heap. |
| `HeapGame.octal("0.77")` | A game that may also split heaps. The nth digit is about taking n counters: add 1 if that may leave no heap, 2 if one heap, and 4 if two. A 4 before the point allows a split that takes nothing. |
| `game.solver()` | A Solver whose pieces are of type `HeapSize`, an Int that isn't negative. |
| `game.moves(heap)`, `game.values(count)` | One heap's moves, and the values of heaps 0 to `count - 1`. |
| `game.pattern(max_terms)` | The proven pattern, or none if that many terms don't guarantee one. |
| `pattern.start`, `.period`, `.cycle()` | The heap from which values repeat, how often, and which values. |
| `pattern.value(heap)` | The value of a heap of any size, at once. |
| `pattern.game` | The game that it was found for. Games that allow the same moves are `==`. |
| `pattern.terms_checked()` | How many terms the guarantee rests on. |

Both ways to make a game fail with `InvalidRules` if the rules are malformed or allow a pass.

## Heaps of any size, from several games
Once their patterns are proven, heap games can be played without a solver.

```stet
import games/grundy { GameHeap, HeapGame, HeapPosition }

fn main() {
  // Find each pattern once. `Frozen.of` lets any number of heaps and positions share it.
  kayles = Frozen.of(HeapGame.octal("0.77").pattern(1000) else panic("no pattern"))
  dawson = Frozen.of(HeapGame.octal("0.137").pattern(1000) else panic("no pattern"))

  position = HeapPosition.new([GameHeap(dawson, 5), GameHeap(kayles, 1_000_000_000_000)])
  Console.print("{position.winner()}")  // first
  Console.print("{position.winning_move_count()}")  // 250000000001
  for move in position.winning_moves(skip: 0, limit: 2) {
    Console.print("{move.at}: {move.leaves}")  // 0: [2] and then 1: [1, 999999999998]
  }

  next = position.after(1, [999_999_999_998, 1])
  Console.print("{next.winner()}")  // second
}
```

| Call | What it gives |
|-|-|
| `GameHeap(pattern, size)` | A heap in the game that the pattern was found for. Its size is any Int that isn't negative. |
| `HeapPosition.new(heaps)` | A position. Its heaps' games may differ. |
| `position.heaps` | The heaps in order, each with its `size`, `game()` and `pattern`. |
| `position.combined_value()`, `.winner()` | The same as a solver's. |
| `position.winning_move_count()` | The exact number of winning moves. It fails with `TooManyMoves` if that doesn't fit in an Int. |
| `position.winning_moves(skip, limit)` | Up to `limit` winning moves, after the first `skip`. Each has the heap's index `at`, the count `taken`, and the sizes that it `leaves`. |
| `position.move_to_play()` | One legal move, in the same form, whether you're winning or losing. It's none if the game is over. |
| `position.after(at, leaves)` | The position after any legal move, with the new heaps in the order given. Anything else, even a negative index or size, fails with `IllegalMove`, which is `:no_such_heap` or `:not_allowed`. |

Moves come in a solver's order: by heap, then by the count taken, then by how many heaps they leave, then from the least even split. A split comes once, with its smaller heap first. `skip` and `limit` can't be negative. They may be Ints or i128s, so pages reach every move even when the count fails.

### A move to play on every turn
This program plays both sides of a game to its end.

```stet
import games/grundy { GameHeap, HeapGame, HeapPosition }

fn main() {
  kayles = Frozen.of(HeapGame.octal("0.77").pattern(1000) else panic("no pattern"))
  var position = HeapPosition.new([GameHeap(kayles, 2), GameHeap(kayles, 2)])
  while position.move_to_play() is some(move) {
    Console.print("{move.at}: {move.leaves}")  // 0: [1], 1: [1], 0: [] and then 0: []
    position = position.after(move.at, move.leaves)
  }
}
```

The same position always gives the same move, as quickly for huge heaps as a page does, even when the count fails.
1. If you can win, it's the first winning move, in the pages' order.
2. If you can't, it stalls in the largest heap that has a move, or the first of several that are as large. It takes one counter, and leaves the rest as one heap, or nothing if that was the last.
3. If that heap's game doesn't allow that, it's the heap's first legal move in the pages' order, which takes the fewest counters. So a large heap in Dawson's chess loses two.
4. If no heap has a move, the game is over and you get none. Counters may be left, as with a heap of 1 in take 2 or 3.

## What's proved
Each rule is about a call that ends with an answer or a failure. Read them with "Where the proofs stop", below.

For a solver:
- Each value that it gives or remembers is the smallest that none of the piece's moves leaves. No call makes it forget one, even if that call is refused.
- Every move reported as winning is one of the game's moves, and leaves a combined value of zero. No move that does so is left out. They come once each, in the order of the pieces and then of their moves.
- The winner is `:second` exactly when the combined value is zero, which is exactly when there's no winning move.
- The winner really can force a win in a finite number of moves, and the other player can't. A move is reported exactly when whoever makes it can then force a win. That's the Sprague-Grundy theorem, which src/lemmas/sprague_grundy.stet proves.
- A position from which a piece can come back never gets a value, a winner or moves. It isn't proved to get a refusal.
- Whatever a search for cycles reports leads to a real cycle. So the cycle in a refusal is a real one that play can reach from the position, whatever was asked before.

For a heap game:
- It allows exactly the moves that your counts or your octal code describe. Those are refused exactly when they're malformed, have a negative count or allow a pass.
- Its `moves` are all those that its rules allow, and no others. Each comes once, starting with the smallest take.
- Its `values` are right for its rules.
- If you get a pattern, it's for that game, and its `value` is right for every heap, however large. From its `start` on, the values go round its `cycle`, which is `period` long. Its `terms_checked` is never more than you allowed.
- Its solver plays by its `moves`, never refuses a heap, and gives each heap the same value as `values` and the pattern do.

For a position of heaps, whatever their sizes and games:
- Its combined value is the exclusive or of its heaps' values, each in its own game.
- Its winning moves are all the legal moves that leave a combined value of zero, once each and in order, with the right count taken. A page is exactly the part of that list that you asked for.
- `winning_move_count` is how many there are, and fails exactly when that doesn't fit in an Int.
- The winner is `:second` exactly when the combined value is zero, which is exactly when there's no winning move.
- `after` accepts a move exactly when the index is there and that heap's game allows those sizes, in either order. It puts them in that heap's place, in its game, and changes no other heap. It accepts every winning move, which then leaves no winning reply.
- `move_to_play` gives none exactly when no heap has a legal move, and `after` accepts the move that it gives. If the player to move wins, it's the first winning move. Otherwise it's the stalling move in "A move to play on every turn".
- `winning_move_count`, `winning_moves`, `move_to_play` and `after` never panic.
- If the heaps all have one pattern, its game's solver names the same winner, and gives the same moves in the same order.

Where the proofs stop:
- No call is proved to end, to be quick or to fit in memory.
- Only those four calls on a position of heaps are proved never to panic.
- Finding a pattern is only tested. The proofs say that a pattern is right if you get one.
- The rules about a heap game's solver are for heaps that are small enough to have all their moves listed.
- The solver is proved for heap games, for the demo's Cram, and for any finite table of moves on Int pieces (proved.stet). For your own game, put a claim on a function of yours that calls the solver, and `stet prove` checks the proofs that your claim relies on. They may fail if your `moves_of` could panic, or reach the prover's limit. They take it as the rules, right or wrong.

## What's only tested
Tests check each of these, and no proof does.
- The search ends. Generated games, some of them hundreds of moves long, are compared with a plain solver, and small ones with playing them out in full.
- It gets to a cycle and refuses the game, even if other lines of play make new pieces forever.
- A near cycle is refused promptly. Generated games with shuffled moves, and games at the very limits, panic if the search goes past the cycle (tests/near_cycles.tests).
- Several endless games with a near cycle, tables of refusals, and a pattern whose largest take is out of reach each take under 10 s and 1 GB (test/refusal_cost.stet).
- A long search stays cheap. Two deep games are solved under a limit on memory, and a wide one under a limit on time (test/search_cost.stet).
- The right reason is given when a heap game's rules are refused.
- A pattern is found when there are enough terms, with the shortest period and the earliest start, and the exact `terms_checked`. Well-known games are compared with their published patterns. Every three-digit game, and generated ones with larger takes, are compared with trying each period and start.
- A position of several different games agrees with a solver. Generated ones with heaps of up to 255 are compared, page by page.
- A position's answers stay cheap for huge heaps and skips, and its heaps share their patterns (test/position_cost.stet and tests/pages.tests).
- Games which are written differently, but allow the same moves, are equal.
- A claim about each of three small games can be proved in a project that imports the package (test/users_claims.sh).

Indexes and arithmetic that the compiler hasn't proved safe are checked at run time.

## Limits
### A solver's time and memory
A solver has no limit on its work. Rules that make new pieces forever and never bring one back, such as a heap that can shrink below zero, can't be told from a long game, and run until memory is gone.

In a long game, the search drops the moves of pieces that are far behind it, and lists them again when it gets back. It does that once for each piece, so it saves no memory in a game where every piece along the way first leads down a long side line. There, 5,000 pieces with 1,000 moves each take 210 MB or more. That depends on the size of a piece, and with pairs of Ints it's 477 MB.

### How near a cycle has to be
A cycle near the position is refused promptly, in whatever order the moves are listed, and even in a game with endlessly many pieces. Its *distance* is the fewest moves that it takes to reach its farthest piece from the position. It's *near* if that distance is short, and play can't reach too many different pieces within it:

| Distance | Most pieces within it, counting the position's own |
|-|-|
| Up to 3 moves | 20,000 |
| Up to 10 moves | 1,000 |

The solver then refuses without asking for the moves of any piece that's farther away, so it doesn't matter how fast the game grows out there. It takes about as long as listing the near pieces' moves a few times. A word that comes back in four moves, with 27 to choose from each time, is near. So is a heap of 10,000 that may gain a counter or lose any number. If a cycle is near one piece, but the position's others bring the count too high, it's refused once the pieces before that one are solved.

Beyond that, the solver follows each piece's first move as far as it goes, and looks around more widely as it does. It finds any cycle in the end, if it gets that far. But depending on the order of the moves, it may first take a very long time, run out of memory, or ask about a piece so large that your `moves_of` panics. For example, where a move doubles a heap or takes one counter, heaps up to 20 have a near cycle, and a heap of 21 may overflow. It helps to list the moves that shrink a piece first.

A solver remembers the pieces that led to a cycle, and a later search stops at the first of them that it meets. So a table of refusals costs about as much as one.

A game that ends pays for the watch on near cycles by having some near pieces' moves listed again. You won't notice that in Nim, Kayles or a game with far more pieces than those limits. Cram on 3 by 6 and Grundy's game from 6,000 are nearly all near, and spend about two fifths of their time on it.

### Finding a pattern
By Guy and Smith's theorem, a pattern needs `max(start, 1) + period` terms, or twice that if heaps can split, plus the largest take. So if the largest take is `max_terms` or more, you get none at once. With splits, the time grows with the square of the terms: 0.127 needs 93,167 and takes a second, and 0.16 needs 509,622 and takes half a minute.

`max_terms` stops at 2^56. A larger number, such as the largest Int, is a mistake that panics.

### Positions of heaps
A count or a page tries at most `start + period` moves for each heap and each count that its game may take, however large the heaps are and however many moves you skip. Ten heaps of 10^18 in 0.127 take about a millisecond.

Each move goes through all of a position's heaps. So playing out a Kayles heap of 100,000, which splits into thousands of heaps on the way, takes about 10 s.

A page holds all of its moves, so one of billions runs out of memory.

### Proving your own claims
If a claim of yours relies on the solver, your project proves the solver's claims again for your game. That can reach the prover's limit, even with `stet prove --thorough`. Your claim is then reported as not proved, though it may be true.

## Where things are
| Place | What's there |
|-|-|
| grundy.stet | It names all the types that callers can use. |
| src/ | This is the code that runs. Start at solver.stet, heap_game.stet or heap_position.stet. |
| src/cycles/ | This code watches for cycles during the solver's search. Start at lookout.stet. |
| src/spec/ | These are the definitions that the claims are written in. They never run. |
| src/lemmas/ | These are the proofs behind the claims. They never run either. |
| proved.stet | It has the claims about several calls together. |
| tests/ | These tests use the package as a caller would. What they share is in tests/helpers/. |
| test/ | These scripts try large games, limits on time and memory, and a user's proofs. |

To check a change, run `stet prove --thorough` and then `stet test --thorough --scripts`.
