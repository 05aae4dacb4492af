# Notes

## Open questions
- How much speed may games that end give up, so that near cycles are refused in any order of moves (rule 14)? They were to keep all of it. But a solver can't tell that a game ends before it has looked, so it has to list the near pieces' moves again or hold them all in memory. For now it lists them again, and "near" is kept small. Large games are unchanged, and a game that's mostly near took up to 1.8 times as long in those measured. The limits are the table `most_pieces` in src/horizon.stet.

## Rules that must always hold
1. A piece's number is the smallest that none of its moves leaves, whatever was asked before.
2. Every move that I'm told wins is legal, and leaves a combined value of exactly zero.
3. No winning move is left out.
4. If I'm told that I win, I get a move that wins. If I'm told that I lose, there is no such move.
5. A pattern that's called proven is right for every heap, however large.
6. A position from which play can repeat gets a refusal and never an answer, and no other is called repeating.
7. For heaps of any size, a position's pages laid end to end are exactly the legal moves that leave a combined value of zero, once each and in order. A count that I'm given is how many there are.
8. Where a solver can answer too, it gives the same winner as a position of heaps, and the same moves in the same order.
9. A move is accepted exactly when that heap's game allows it, and changes no other heap.
10. A heap is only ever played by the proven pattern of its own game.
11. No answer about a position of heaps takes time or memory that keeps growing with the heaps' sizes or the number of moves skipped.
12. If I can win, the move that I'm given to play wins.
13. I'm given a move to play unless the game is over, and the position accepts it.
14. A position with a cycle near it is refused promptly, however its moves are ordered. README.md says what's near.
15. A position is only refused for a real cycle that play can reach from it, whatever I asked before.
16. A pattern is found whenever the terms that I allow guarantee it.

## Other rules
- "Heap games with limited takes" are the finite octal games: a move takes one of a fixed list of counts from one heap, and may be allowed to split what's left in two.
- A game that can repeat is refused when a question is asked, if a piece that can come back is reachable from the position asked about. The game's other positions are still answered.
- A piece that comes back beside other pieces counts as a repeat, even though the whole position differs.
- Winning moves come in the order of the pieces, and then of each piece's moves. Equal pieces each get their own, and a move that a game lists twice is reported twice.
- If play can reach several cycles, a refusal names one of them, which needn't be the shortest. Which one, and the piece that it starts from, may depend on what was asked before.
- A heap game lists its moves by the count taken, then by how many heaps they leave, and then from the least even split. It lists a split once, with the smaller heap first, and never leaves an empty heap.
- A subtraction game's counts may be in any order, and one that's given twice counts once.
- An octal code needs its point and a digit after it. The 0 before the point may be left out.
- A move with a negative index or size is a failure that the caller can handle, like any other illegal move. A negative heap, number to skip or page size is the caller's mistake, which their types rule out.
- A game of heaps is over when no heap has a legal move, even if counters are left.
