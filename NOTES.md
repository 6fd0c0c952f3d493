# Notes

## Rules that must always hold
1. No move that I'm allowed to make passes the cord through itself.
2. The cord is always one closed loop, with one run in each row and column, and the vertical strand on top.
3. The verdict is true: a "knot" can't be undone, and a "plain loop" can.
4. I can solve every plain loop with the moves that I have.
5. A refused move changes nothing, and shows me the strands in the way.
6. Undo always takes back my last move, all the way to the start.
7. I win only by reaching the square or by rightly calling a knot, and a tangle scores only once.
8. Until the verdict, nothing on the screen depends on the answer, except the tangle itself. A hint depends only on the cord as it's drawn.
9. One press of `q` never loses a move, a verdict, a level or a score.
10. From 40 by 12 up, I can read all of the help, and reading it changes nothing in my game.
11. A hint is true. Its key is never refused, following it brings a kink exactly one move nearer, and only a real knot is ever called a dead end.
12. Up to 16 by 16, following the hints unties any plain loop, from any position.
13. Asking for a hint never changes my cord or what undo will do, and never raises my score.
14. Starting over gives me exactly the tangle that was dealt, and never changes which tangles come after it.
15. Starting over never refunds a hint.
16. Nothing starts a tangle over but `r` and then `y`.
17. Until the verdict, tangles that were dealt with the same drawing look the same after the same keys, colors included.
18. From 40 by 12 up, I can bring every part of the replay's grid into view, and doing so changes nothing in my game.
19. A plain arrow key never moves the cord, however slowly it arrives.

## Other rules
- The first tangle is 7 by 7, and there's no last level. `--level` takes 1 to 100.
- Half of the tangles, at random, are plain loops. The rest are knots of up to six crossings.
- Loops and knots of one size have the same number of crossings up to 12 by 12, and about the same beyond that, so counting doesn't tell them apart.
- Runs that share an end count as nested or clear, and may swap. A swap is refused only when the runs interleave.
- Undo takes back moves at any time, even after the verdict, but it doesn't take back a call. So the game asks before it takes one.
- Sliding a row or a column off the edge rolls the grid. The cursor stays with the strands that it selected, through every move and undo. If one is removed as a kink, the next line takes its place.
- Space prefers a kink in a selected line, and then the one with the nearest corner. If there's no kink, it highlights the shorter selected run and the lines between its ends.
- A tangle can't be skipped. The cord can still be moved after the verdict, but untying it after a wrong call isn't a win.
- The score can go below zero. Nothing is saved, and the level and the score are printed on the way out.
- A grid that's too large for the terminal scrolls with the cursor. After a refusal, it scrolls to the strands in the way until the next key. If they're too far apart to fit, it shows those nearest to the cursor.
- The replay opens on the grid's middle. The arrows scroll it a row or a column at a time, as far as the grid's edges, and never close it or move my cursor. As the grid shrinks, the view keeps its distance from the middle, until it meets an edge. A grid that fits is shown whole, and doesn't scroll.
- A replay of up to 120 moves plays four a second, and a longer one takes about 30 seconds.
- The cord shades along its length, starting at the left end of the top row as it was dealt. A strand keeps its shade through a swap or a roll, and removing a kink spreads the shades over the strands that are left.
- Esc, then `[` or `O`, then `A`, `B`, `C` or `D`, with nothing between them, is that arrow, however long the gaps, and even if I typed them myself.
- One `q` quits only on the first tangle since the program started, with no verdict and no move to undo. At any other time it leaves the replay or the help, and asks for a second `q`. Any other of the game's keys withdraws the question and does its usual job. Ctrl-C never asks.
- From 40 by 12 up, a key under the board and its meaning stay on one line.
- The help's sentences flow to the width, and its three pictures stand side by side only as far as they fit, each whole above its label. Below 40 by 12 it may be cut off, but nothing crashes.
- The help opens at its top. At any size, the up and down arrows only scroll it, a line at a time, and the bottom line says when there's more. Esc, `?` and Enter just close it, and any other of the game's keys closes it and does its usual job. `?` ends a replay, a question or a refusal's highlight.
- A hint comes within a second, except that up to 16 by 16 it's late rather than give up. It gives the first move of a shortest way to a kink, or a kink to remove, or says that the cord is a dead end or the square. Beyond 16 by 16 it may say "No hint found.", and never says "Dead end".
- A hint for a move or a kink sets both the selected row and the selected column. The others leave the cursor alone. If I keep following the hints, the same run stays marked until it's the kink.
- A hint's words and mark last until the next of the game's keys. A grid that's too large scrolls to show the marked run too, but the cursor comes first if they don't both fit.
- Cords that are drawn the same are the same cord, however I reached them, so they get the same hint and I pay for it once.
- Undo doesn't take back a hint or refund it, and a dead end doesn't settle the tangle. A hint that I've paid for doesn't make `q` ask.
- `r` asks even if I've made no move, and a second `r` asks again. A key that isn't one of the game's leaves the question up.
- Starting over after the verdict doesn't let me play for points again. It puts the cord and the cursor back, but the verdict and its points stand, and its line stays under the board in place of the opening line.
- Undo can't take back starting over, or reach the moves from before it. So on the first tangle, with no verdict, one `q` then quits.
- From 40 columns up, the header keeps the level, the score and the hints' total whole. The title gives way first, and then the size. The total is all that I've been charged in this tangle, even where the least that a win pays, or a wrong call, leaves some of it unpaid.
