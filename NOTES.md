# Notes

## Open questions
- **Which games are "heap games with limited takes"?** This reads them as the finite octal games: a move takes one of a fixed list of counts from one heap, and may be allowed to split what's left in two. That covers subtraction games, Kayles and Dawson's chess.
- **When is a game that can repeat refused?** A function can't list all its pieces, so the refusal comes when a question is asked, if a piece that can come back is reachable from the position asked about. The game's other positions are still answered.
- **Does a piece that comes back beside other pieces count as a repeat?** Here it does, even though the whole position differs, since play could go on forever.
- **Should a solver take a limit on its work?** It has none, so rules that make new pieces forever and never repeat one run until memory is gone. A limit on pieces would turn that into a failure, which callers would have to handle.
- **Should a pattern give winning moves too?** It only gives values. The winner and the moves come from a solver, which visits every smaller heap that play can reach: a heap of three million takes 370 MB, and one of a trillion is out of reach.
- **Does memory matter in games where every piece first leads down a long side line?** The search holds all those pieces' moves at once: 5,000 pieces with 1,000 moves each take 210 MB. It could hold fewer, at the cost of listing them more often.

## Rules that must always hold
1. A piece's number is the smallest that none of its moves leaves, whatever was asked before.
2. Every move that I'm told wins is legal, and leaves a combined value of exactly zero.
3. No winning move is left out.
4. If I'm told that I win, I get a move that wins. If I'm told that I lose, there is no such move.
5. A pattern that's called proven is right for every heap, however large.
6. A position from which play can repeat gets a refusal and never an answer, and no other is called repeating.

## Other rules
- Winning moves come in the order of the pieces, and then of each piece's moves. Equal pieces each get their own, and a move that a game lists twice is reported twice.
- If play can reach several cycles, a refusal names one of them, which needn't be the shortest.
- A heap game lists its moves by the count taken, then by how many heaps they leave, and then from the least even split. It lists a split once, with the smaller heap first, and never leaves an empty heap.
- A subtraction game's counts may be in any order, and one that's given twice counts once.
- An octal code needs its point and a digit after it. The 0 before the point may be left out.
