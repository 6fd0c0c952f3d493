# Knot or Plain Loop

Is this tangle a true knot, or just a loop in disguise? Slide its strands around the grid until it's a plain square, or call it a knot. Each win brings a bigger tangle.

    ╭───────╮   ·   ·
    │   ╭───│───╮   ·
    │   │   ╰───│───╮
    ╰───│───────╯   │
    ·   ╰───────────╯

To build it and play, in a terminal that's best at 80 by 24 or larger:

    stet build
    tmp/main
    tmp/main --level 5 --seed 42    # starts further on, with the same tangles each time

| Key | What it does |
|-|-|
| arrows | Select a row and a column |
| `w` `s` | Swap the row with the one above or below, if their runs are nested or clear of each other |
| `a` `d` | The same for the column, left or right |
| `W` `A` `S` `D` | Roll the grid, which carries an edge around to the opposite side |
| space | Remove the nearest kink, which is a run one step long, drawn in green |
| `u` or Backspace | Undo a move |
| `k`, then `y` | Call it a knot |
| `v`, Enter | After the verdict, watch the answer or go on to the next tangle |
| `?`, `q` | Help, quit |

A refused move shows the strands in the way as red double lines.

A win earns 10 points for each row that the tangle began with, and 10 more for each row that you removed. A wrong call costs 10 for each row that it began with, and the next tangle is the same size.

## What's proved
- The cord is one closed loop, with exactly one run in each row and column.
- Neighbors may swap exactly when their runs are nested or clear. On any grid larger than the square, two such runs, pictured as arches, pass without touching, except where the cord already joins them.
- Only a run one step long can be removed as a kink. A swap, a roll or a removal changes nothing but the lines that it's meant to.
- Every tangle can be taken back to the shape that it was made from, by allowed moves. For a plain loop that's the square, so it can be solved from the start, and undo can always get you back there.
- A refused move changes nothing. For a swap, the strands that are named as in the way are the two runs and the two that hook them.
- Reaching the square wins. Calling a knot wins exactly when the tangle was made from one of the known knots. The first verdict stands, and going on to the next tangle neither adds points nor loses any.

## What's only tested
- That the seven known knots are truly knotted, and that moves, including rolls and removals, keep the kind of knot. The tests compare Alexander polynomials, which they work out without the game's moves.
- Finding where a line's run begins and ends, which the proofs above take as given.
- The picture, the highlights, the keys, the points, and that loops and knots look alike.

You shouldn't need undo to solve a loop: by Dynnikov's theorem (2006), these moves shrink any plain loop from any position. That isn't checked here.
