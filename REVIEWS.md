# Reviews
Bugs 1 to 4 below have since been fixed, and `pattern` now gives none at once for a take that's out of reach. The owner has left the other behavior as it is.

## 2027-01-08, of commit 4660ec7
Two bugs, both in refusing a game that can repeat. I found no wrong value, winner, move or pattern.

### Bugs
**1. A small game that can repeat ends in a panic, and not a refusal.** This is Epstein's Put or Take a Square:
```stet
fn put_or_take(heap: Int) -> List<List<Int>> {
  square = heap.isqrt() * heap.isqrt()
  if heap == 0 { [] } else { [[heap + square], [heap - square]] }
}
```
- Input: `value(5)`, on `Solver<Int>.new(put_or_take)`.
- Right answer: it fails with `Repeats`, since play can go 5, 1, 2, 1. SPEC.md and rule 6 of NOTES.md say that such a game is refused. README.md promises that for games with endlessly many pieces too, if memory lasts.
- What it did: with hardly any memory used, it asked for the moves of a heap near the largest Int. The program stopped with `Overflow` in `put_or_take` and exit code 101, which `catch` doesn't handle.
- So do 96 of the heaps from 1 to 100. With the two moves in the other order, none does. A game with the moves `[[heap * 2], [heap - 1]]` panics too, from a heap of 2, where play can go 2, 1, 2.

**2. Refusing one heap takes minutes, though it comes back in two moves.** This is Nim, where a player may also add a counter:
```stet
fn add_or_take_any(heap: Int) -> List<List<Int>> {
  var moves: List<List<Int>> = [[heap + 1]]
  for left in 0..heap { moves.push([left]) }
  moves
}
```
- Input: `value(5000)`, on `Solver<Int>.new(add_or_take_any)`, built by `stet build`.
- Right answer: `Repeats` within seconds, since play can go 5000, 5001, 5000. With the adding move listed last, a heap of 10,000 is refused in under 0.01 s. Solving plain Nim at that size takes 0.6 s.
- What it did: it refused after 221 s, and 256 s in another run. A heap of 1,000 took 1 s, and 2,000 took 7 s. I stopped a heap of 10,000 after nine minutes with no answer.

### For the owner to decide
README.md or NOTES.md names each of these gaps. I tried them, and they could hurt a user.
- Should a page that's too large be a failure that a caller can handle? `winning_moves(0, Int.max_value())` suits a position with few winning moves. On one Kayles heap of 10^12, it used up my limit of 2 GB in 2 s.
- Should a stalling move prefer a heap that can lose just one counter? That's the open question in NOTES.md. With a heap of 100 in take 100 and a heap of 99 in take 1, it takes all of the 100.
- An earlier ticket accepted these two for now. Rules that let a heap shrink below zero used up 2 GB in 5 s. And 5,000 pieces with a side line and 1,000 moves each took 437 MB when a piece was a pair of Ints, where README.md gives 210 MB.

### What I tried
All of it was from a separate project that imports the package.
- README.md's three examples print what they say. The demo, built in a clone, plays to its end.
- 521 octal and subtraction games, and 20,000 positions that mix them, against a separate model. Sizes ran from 0 to the largest Int, with many equal heaps. All 180,521 answers agreed: patterns, values, winners, counts that fit and that don't, pages up to and past the end, moves to play, and legal and illegal moves.
- Pieces that are optionals, Bools, bytes, accented text, tuples and trees, with known answers from Nim, Wythoff's game and Hackenbush. A cycle of two million moves is refused in 0.5 s.
- Malformed octal codes, and takes as large as the largest Int.
- Large input. The pattern of take 1 to 100,000 took 29 s. With 100,000 heaps of 10^12 in 0.127, and then the only heap that has a winning move, the count and the move to play took 14 s each. That's within README.md's bound.
- A caller's own claim does check the solver's proofs for their game, and caught a slip that I put in a copy of `winner`. It wasn't proved while the caller's `moves_of` could panic.

## 2027-01-08, a second review, of commit 4ae16a3
Two more bugs, again in refusing a game that can repeat. I found no wrong value, winner, move or pattern. The code hasn't changed since the review above, so its bugs are still open, and the numbers go on from there. Times are from `stet build`.

### Bugs
**3. A word that comes back in four moves runs the program out of memory, and isn't refused.** A move adds a letter, or erases the last three:
```stet
fn add_or_erase(word: Text, erased: Int) -> List<List<Text>> {
  var moves = List<List<Text>>()
  for letter in "abcdefghijklmnopqrstuvwxyz".chars { moves.push(["{word}{letter}"]) }
  if word.size >= erased { moves.push([word[..word.size - erased]]) }
  moves
}
```
- Input: `value("cat")`, on `Solver<Text>.new(add_or_erase(_, 3))`.
- Right answer: `Repeats`, by SPEC.md and rule 6 of NOTES.md, since play can go cat, cata, cataa, cataaa, cat. With the same moves listed in reverse, it's refused at once, in 2 MB.
- What it did: it used up my limit of 6 GB in 15 to 19 s, and stopped with `Memory` and exit code 102. Where a move erases two letters, it's refused, in 58 MB.
- README.md does say "if memory lasts". I count this all the same, since only about 19,000 words are within three moves of the start, and none has more than six letters. Unlike in bugs 1 and 2, nothing doubles or overflows, and no piece has more than 27 moves.

**4. A table of a small game's heaps takes five minutes if they're refused.** A move takes one or two counters, and a heap of 1 may be refilled to 2:
```stet
fn refill(heap: Int) -> List<List<Int>> {
  if heap == 0 { [] } else if heap == 1 { [[0], [2]] } else { [[heap - 1], [heap - 2]] }
}
```
- Input: `value(heap)` for each heap from 0 to 100,000 in order, on one `Solver<Int>.new(refill)`, catching each refusal.
- Right answer: one value and 100,000 refusals within seconds. There are only 100,001 pieces, with at most two moves each, and the only cycle is 2, 1, 2. Without the refilling move, the same table takes 0.01 s.
- What it did: it refused the 100,000 after 283 s, and 326 s in another run. Up to 10,000 took 2 s.

### For the owner to decide
None of these breaks a stated rule, but each could hurt a user.
- Should playing a long game to its end be quick? README.md's loop with `move_to_play` and `after` took 15 s for one Kayles heap of 100,000, which became as many as 16,667 heaps. I stopped a heap of a million after 15 minutes. In Dawson's chess, that heap takes 0.05 s.
- Should a refusal wait for a large piece before it to be solved? With a Nim heap of 200,000 and then a piece whose only move is a pass, `combined_value` refused after six minutes. With the two pieces swapped, it refused at once.
- Should `pattern` give none at once when the largest take is more than `max_terms`? By README.md's formula, that's the only answer that it can give. For take 1 or 10^12, `pattern(1_000_000_000)` ran out of my 6 GB after 36 s. README.md doesn't say what memory a search needs.
- Should `max_terms` allow the largest Int, as a page's `limit` does? Passing it from a variable panics, even for Kayles. Its type stops at 2^56, which works, but README.md doesn't say so.

### What I tried
All of it was from a separate project that imports the package.
- 24,000 questions on 600 random games of up to 1,500 pieces, with splits and rare cycles, against a separate model. Each game kept one solver through its answers and refusals, and went back to an earlier copy of it partway. All 18,097 answers agreed, and each of the 5,903 refusals named a real cycle that play can reach.
- 1,500 octal codes of 5 to 44 digits, against a model that tries every period in 500 terms. All agreed. Each of the 744 patterns is found with exactly its `terms_checked`, and not with one fewer, and trailing zeros leave its game equal.
- The long patterns of 0.127, 0.16 and 0.56. The first two need the terms that README.md says, in about its times. The last took 147 s.
- Solvers for Ruler, whose moves leave up to 1,023 pieces, for Grundy's game with 10,001 equal heaps, for two million pieces that differ only in their high bits, and for a heap of the largest Int with takes of 10^18 and more. Each took under 2 s.
- Nine ways to tamper, such as giving a pattern another game, or changing a solver's values. None compiles.
- 2,000 tasks that share one pattern get the same counts as a plain loop. A solver still answers after a copy of it is stopped by a limit on time.
- README.md's first example passes `stet release`, and `stet prove deps` proves the package there.
