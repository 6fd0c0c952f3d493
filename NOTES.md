# Notes

## Rules that must always hold
1. No move that I'm allowed to make passes the cord through itself.
2. The cord is always one closed loop, with one run in each row and column, and the vertical strand on top.
3. The verdict is true: a "knot" can't be undone, and I can solve every "plain loop" with the moves that I have.
4. A refused move changes nothing, and shows me the strands in the way.
5. Undo always takes back my last move, all the way to the start.
6. I win only by reaching the square or by rightly calling a knot, and a tangle scores only once.
7. Until the verdict, nothing on the screen tells me more of the answer than the drawing does. Tangles that were dealt with the same drawing look the same after the same keys, colors included.
8. One press of `q` never loses a move, a verdict, a level or a score.
9. From 40 by 12 up, I can bring all of the help and all of the replay's grid into view, and doing so changes nothing in my game.
10. A hint is true, and depends only on the cord as it's drawn. Its key is never refused, following it brings a kink exactly one move nearer, and only a real knot is ever called a dead end. Up to 16 by 16, following the hints unties any plain loop, from any position.
11. Asking for a hint never changes my cord or what undo will do, and never raises my score. Neither undo nor starting over refunds it.
12. Nothing starts a tangle over but `r` and then `y`. That gives me exactly the tangle that was dealt, and never changes which tangles come after it.
13. A plain arrow key never moves the cord, however slowly it arrives.

## Other rules

### Tangles and the score
- The first tangle is 7 by 7, each level adds a row and a column, and there's no last level. `--level` takes 1 to 100.
- Half of the tangles, at random, are plain loops. The rest are knots of up to six crossings.
- Loops and knots of one size have the same number of crossings up to 12 by 12, and about the same beyond that.
- A tangle can't be skipped. The cord can still be moved after the verdict, and the moves undone, but a call can't be taken back, and untying the cord after a wrong one isn't a win.
- The score can go below zero. Nothing is saved, and the level and the score are printed on the way out.

### Moves
- Runs that share an end count as nested or clear. A swap is refused only when the runs interleave.
- Sliding a row or a column off the edge rolls the grid.
- The cursor stays with the strands that it selected, through every move and undo. If one is removed as a kink, the next line takes its place.
- Space prefers a kink in a selected line, and then the one with the nearest corner. If there's no kink, it highlights the shorter selected run and the lines between its ends.
- Esc, then `[` or `O`, then `A`, `B`, `C` or `D`, with nothing between them, is that arrow, even if I typed them myself.

### Starting over and quitting
- Starting over puts the cursor back too, and leaves no moves to undo. After the verdict it still puts the cord back, but the verdict, its points and its line under the board stay.
- `r` asks even if I've made no move, and a second `r` asks again.
- One `q` quits just when I'm on the first tangle since the program started, with no verdict and no move to undo. At any other time it asks for a second. Ctrl-C never asks.
- A question, a hint's words and mark, and a refusal's highlight last until the next of the game's keys. Unless that key answers the question, it does its usual job.

### Hints
- A hint comes within a second, except that up to 16 by 16 it's late rather than give up. On the square, it says that the cord is as small as it gets.
- A hint for a move or a kink sets both the selected row and the selected column. The others leave the cursor alone. If I keep following the hints, the same run stays marked until it's the kink.
- Cords that are drawn the same are the same cord, however I reached them, so I pay for their hint once.
- The header's total for hints is all that I've been charged in this tangle, even where the least that a win pays, or a wrong call, leaves some of it unpaid.

### The screen
- The cord's shades start at the left end of the top row as it was dealt. A strand keeps its shade through a swap or a roll, and removing a kink spreads the shades over the strands that are left.
- After a refusal, a grid that's too large scrolls to the strands in the way, or if they don't all fit, to those nearest to the cursor. After a hint it scrolls to the marked run too, but the cursor comes first.
- From 40 columns up, the header keeps the level, the score and the hints' total whole. The title gives way first, and then the size. Each key under the board stays on one line with its meaning.
- The help's sentences flow to the width, and its three pictures stand side by side as far as they fit, each whole above its label. Below 40 by 12 it may be cut off, but nothing crashes.
- The help opens at its top. At any size, the up and down arrows scroll it a line at a time, and the bottom line says when there's more. Esc, `?` and Enter just close it, and any other of the game's keys closes it and does its usual job.
- The replay opens on the grid's middle. Both while it plays and once it has ended, the arrows scroll it a line at a time, as far as the grid's edges. As the grid shrinks, the view keeps its distance from the middle, until it meets an edge. A grid that fits is shown whole. Any other of the game's keys closes the replay and does its usual job.
- A replay of up to 120 moves plays four a second, and a longer one takes about 30 seconds.
