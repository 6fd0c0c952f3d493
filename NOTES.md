# Notes

## Open questions
- **Do two runs that end in the same column count as "nested or clear"?** Here they do, since they can slide past each other. A swap is refused only when the runs interleave.
- **Does "undo is always available" cover calling the knot?** Here it doesn't, or guessing would be free. Undo takes back moves at any time, even after the verdict, but the verdict stands. So the game asks before it takes a call.

## Rules that must always hold
1. No move that I'm allowed to make passes the cord through itself.
2. The cord is always one closed loop, with one run in each row and column, and the vertical strand on top.
3. The verdict is true: a "knot" can't be undone, and a "plain loop" can.
4. I can solve every plain loop with the moves that I have.
5. A refused move changes nothing, and shows me the strands in the way.
6. Undo always takes back my last move, all the way to the start.
7. I win only by reaching the square or by rightly calling a knot, and a tangle scores only once.
