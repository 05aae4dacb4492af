# Reviews

## 2027-01-08, of commit 4660ec7
Two bugs, both in refusing a game that can repeat. I found no wrong value, winner, move or pattern.

### Bugs
**1. A small game that can repeat ends in a panic, and not a refusal.** This is Epstein's Put or Take a Square:
```stet
fn put_or_take(heap: Int) -> List<List<Int>> {
  square = heap.isqrt() * heap.isqrt()
  if heap == 0 { [] } else { [[heap + square], [heap - square]] }
}
```
- Input: `value(5)`, on `Solver<Int>.new(put_or_take)`.
- Right answer: it fails with `Repeats`, since play can go 5, 1, 2, 1. SPEC.md and rule 6 of NOTES.md say that such a game is refused. README.md promises that for games with endlessly many pieces too, if memory lasts.
- What it did: with hardly any memory used, it asked for the moves of a heap near the largest Int. The program stopped with `Overflow` in `put_or_take` and exit code 101, which `catch` doesn't handle.
- So do 96 of the heaps from 1 to 100. With the two moves in the other order, none does. A game with the moves `[[heap * 2], [heap - 1]]` panics too, from a heap of 2, where play can go 2, 1, 2.

**2. Refusing one heap takes minutes, though it comes back in two moves.** This is Nim, where a player may also add a counter:
```stet
fn add_or_take_any(heap: Int) -> List<List<Int>> {
  var moves: List<List<Int>> = [[heap + 1]]
  for left in 0..heap { moves.push([left]) }
  moves
}
```
- Input: `value(5000)`, on `Solver<Int>.new(add_or_take_any)`, built by `stet build`.
- Right answer: `Repeats` within seconds, since play can go 5000, 5001, 5000. With the adding move listed last, a heap of 10,000 is refused in under 0.01 s. Solving plain Nim at that size takes 0.6 s.
- What it did: it refused after 221 s, and 256 s in another run. A heap of 1,000 took 1 s, and 2,000 took 7 s. I stopped a heap of 10,000 after nine minutes with no answer.

### For the owner to decide
README.md or NOTES.md names each of these gaps. I tried them, and they could hurt a user.
- Should a page that's too large be a failure that a caller can handle? `winning_moves(0, Int.max_value())` suits a position with few winning moves. On one Kayles heap of 10^12, it used up my limit of 2 GB in 2 s.
- Should a stalling move prefer a heap that can lose just one counter? That's the open question in NOTES.md. With a heap of 100 in take 100 and a heap of 99 in take 1, it takes all of the 100.
- An earlier ticket accepted these two for now. Rules that let a heap shrink below zero used up 2 GB in 5 s. And 5,000 pieces with a side line and 1,000 moves each took 437 MB when a piece was a pair of Ints, where README.md gives 210 MB.

### What I tried
All of it was from a separate project that imports the package.
- README.md's three examples print what they say. The demo, built in a clone, plays to its end.
- 521 octal and subtraction games, and 20,000 positions that mix them, against a separate model. Sizes ran from 0 to the largest Int, with many equal heaps. All 180,521 answers agreed: patterns, values, winners, counts that fit and that don't, pages up to and past the end, moves to play, and legal and illegal moves.
- Pieces that are optionals, Bools, bytes, accented text, tuples and trees, with known answers from Nim, Wythoff's game and Hackenbush. A cycle of two million moves is refused in 0.5 s.
- Malformed octal codes, and takes as large as the largest Int.
- Large input. The pattern of take 1 to 100,000 took 29 s. With 100,000 heaps of 10^12 in 0.127, and then the only heap that has a winning move, the count and the move to play took 14 s each. That's within README.md's bound.
- A caller's own claim does check the solver's proofs for their game, and caught a slip that I put in a copy of `winner`. It wasn't proved while the caller's `moves_of` could panic.
