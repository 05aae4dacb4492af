# Notes

## Rules that must always hold
1. A piece's value is the smallest that none of its moves leaves, whatever was asked before.
2. The moves that I'm told win are exactly the legal moves that leave a combined value of zero, once each and in order. For heaps of any size, that's true of the pages laid end to end, and a count that I'm given is how many there are.
3. If I'm told that I win, I get a move that wins. If I'm told that I lose, there is no such move.
4. A position from which play can repeat gets a refusal and never an answer. A position is only refused for a real cycle that play can reach from it, whatever I asked before.
5. A position with a cycle near it is refused promptly, however its moves are ordered. README.md says what's near.
6. A pattern is found whenever the terms that I allow guarantee it, and one that's called proven is right for every heap, however large.
7. A heap is only ever played by the proven pattern of its own game.
8. Where a solver can answer too, it gives the same winner as a position of heaps, and the same moves in the same order.
9. A move is accepted exactly when that heap's game allows it, and changes no other heap.
10. I'm given a move to play unless the game is over. The position accepts it, and if I can win, it wins.
11. No answer about a position of heaps takes time or memory that keeps growing with the heaps' sizes or the number of moves skipped.

## Other rules
- A piece that comes back beside other pieces counts as a repeat, even though the whole position differs.
- Equal pieces each get their own winning moves, and a move that a game lists twice is reported twice.
- If play can reach several cycles, a refusal names one of them, which needn't be the shortest. Which one, and the piece that it starts from, may depend on what was asked before.
- A heap game's move never leaves an empty heap, so a position refuses a move that lists a size of 0.
- A subtraction game's counts may be in any order, and one that's given twice counts once.
- An octal code needs its point and a digit after it. The 0 before the point may be left out.
