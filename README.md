# Knot or Plain Loop

Is this tangle a true knot, or just a loop in disguise? Slide its strands around the grid until it's a plain square, or call it a knot. Each win brings a bigger tangle.

    ╭───────╮   ·   ·
    │   ╭───│───╮   ·
    │   │   ╰───│───╮
    ╰───│───────╯   │
    ·   ╰───────────╯

To build it and play, in a terminal that's at least 40 by 12, and best at 80 by 24 or larger:

    stet build
    tmp/main
    tmp/main --level 5 --seed 42    # starts further on, with the same tangles each time

| Key | What it does |
|-|-|
| arrows | Select a row and a column, or scroll the replay of the answer |
| `w` `s` | Swap the row with the one above or below, if their runs are nested or clear of each other |
| `a` `d` | The same for the column, left or right |
| `W` `A` `S` `D` | Roll the grid, which carries an edge around to the opposite side |
| space | Remove the nearest kink, which is a run one step long, drawn in green |
| `u` or Backspace | Undo a move |
| `r`, then `y` | Start this tangle over |
| `h` | Get a hint, which may cost points |
| `k`, then `y` | Call it a knot |
| `v`, Enter | After the verdict, watch the answer or go on to the next tangle |
| `?` | Help, which the up and down arrows scroll |
| `q` | Quit. If there's anything to lose, press it twice |

The first two levels are a warm-up. They have few tangles, and a practiced eye can often guess the answer from the drawing.

A refused move shows the strands in the way as red double lines.

The cord shades along its length, to help you follow it. The shades tell you nothing that the drawing doesn't.

A grid that's too large for the terminal scrolls with the cursor. The replay of the answer opens on the grid's middle, and the arrows scroll it, both while it plays and once it has ended. It plays four moves a second, or faster if it has over 120, so that it takes about 30 seconds.

On a slow link, an arrow is still an arrow, however far apart its bytes arrive. But its first byte is Esc, and if the rest is more than 50 ms late, that can't be told from the Esc key. It then does its usual job first, such as closing the help or the replay, or withdrawing a question, and the arrow moves the cursor. This covers only plain arrows, so one with Shift or Ctrl that arrives slowly can still roll the grid, which `u` takes back.

A win earns 10 points for each row that the tangle began with, and 10 more for each row that you removed. A wrong call costs 10 for each row that it began with, and the next tangle is the same size.

Starting over is free, and puts the cord and the cursor back as they were dealt, with no moves to undo. Rows that you removed before it earn nothing, and hints that you bought stay bought. After the verdict it still puts the cord back, but the verdict and its points stand, since a tangle scores only once.

## Hints
`h` gives the first move of a shortest way to a kink. It names the key, puts the cursor where that key works, and marks the run that will become the kink with dashes. If there's a kink already, it puts the cursor on one. If no moves lead to a kink, it says "Dead end", and you still have to call the knot.

Up to 16 by 16, which is level 10, there's always an exact answer, even if it's late. On a larger grid the search may give up and say "No hint found.", and it never says "Dead end".

A hint that gives a swap or a roll costs 10, once for each cord. The first dead end in a tangle costs 10 for each row that it began with. Other hints are free, and so are all hints after the verdict. They come off what the tangle pays if you win it, but a win is always worth at least 10. A wrong call costs no more for them.

## What's proved
These hold for grids of every size.

- The cord is one closed loop. Each row and column has just two corners, and its run goes from one to the other.
- **No swap passes the cord through itself.** Neighbors may swap exactly when their runs are nested or clear. The proof pictures the two runs as arches, which pass each other and touch only where the cord already joins them. It leaves out the square, which a swap just turns over.
- Only a run one step long can be removed as a kink. A swap exchanges two runs, a roll carries one around, and a removal joins the two lines at the kink's ends. Every other run stays between the same strands.
- **A "plain loop" can be undone.** Allowed moves lead from its tangle to the square, and undo can always get you back to that tangle.
- **A "knot" can't be undone.** No allowed moves take it to the square, however many you make. Each of the game's knots can be colored in a way that the square can't (a Fox coloring), and no move changes that. The proof starts in src/knots/knotted.stet.
- **A dealt tangle holds nothing that its drawing doesn't show.** Two that are drawn alike are the very same cord, traced from the same corner in the same direction. That their screens then match, colors included, is only tested.
- A slide, a roll or a removal makes one allowed move, or is refused. A removal fails only on the square, or if no run is one step long. That a slide takes the selected line the way you asked is only tested.
- Only those moves, undo, starting over and going on to the next tangle change your cord. The cursor is always on the grid.
- Undo takes back the last move whenever there is one, on every screen and after any verdict.
- A refused move changes nothing. The strands in the way of a swap are its two runs and the two that hook them. Those in the way of a removal are the run that's too long and the lines between its ends.
- A tangle is settled only by reaching the square, which wins, or by a confirmed call, which wins exactly when it's a knot. A confirmed call always settles it. The first verdict stands, and the answer can't be replayed before it.
- A win earns at least 10 points, and a wrong call costs 10 for each row that the tangle began with, whatever hints you took. Nothing that you do after the verdict changes them, and going on to the next tangle keeps the score. That the score is the sum of these points is only tested.
- Going on after a win raises the level by one, and after a wrong call it stays. The next tangle has at least six more rows than its level.
- **Quitting once never loses a move, a verdict, a level or a score.** It ends the game only on the first tangle, with no verdict and no move to undo. At any other time it asks, quitting again ends the game, and any other action withdraws the question.
- **Starting over gives you exactly the tangle that was dealt,** with the cursor in its middle and no moves to undo. It happens just when you ask for it and then confirm. Asking changes nothing in the game, and any other action withdraws the question.
- **Starting over never refunds a hint,** or forgets a cord or a dead end that you paid for. It doesn't change the verdict, the score, the level or the random numbers that later tangles are dealt from.
- Opening the help, scrolling it and going back change nothing in the game, and don't move the cursor. It opens at its top.
- Scrolling the replay changes nothing in the game, doesn't move the cursor, and neither ends the replay nor skips a move. That the arrows scroll it is only tested.
- **Asking for a hint never changes your cord, what undo will do, the verdict or the score.** The hint is worked out from the cord alone. Only a hint adds to a tangle's total for hints, nothing takes from it, it stands after the verdict, and the next tangle starts with none.
- If there's a kink, the hint selects one. If it gives a swap, the cursor is on the line that makes that swap. That a hint's swap or roll is allowed is checked on every call.
- **No allowed moves lead from a "Dead end" to a kink,** however many you make. It's never said beyond 16 by 16, and "No hint found." is said only beyond that. That a dead end is always a knot is only tested.

The proofs stop at the game's state, and don't reach the keys or the screen, apart from the arithmetic that scrolls to a strand in the way, and that stops the replay's scrolling at the grid's edges. They also don't rule out a crash, or show that dealing a tangle or looking for a hint ends.

## What's only tested
- That each knot is the one that it's named for, and that moves keep one kind of knot from turning into another. The tests compare Alexander polynomials, which they work out without the game's moves, for moves on grids of up to 12 by 12 and deals of up to 16 by 16.
- That the screen keeps the answer secret until the verdict. Two players get the same tangle with different answers, and every cell of their screens has to match. So do those of seeds up to 200 that deal the same drawing, at levels 1 and 2.
- That a strand keeps its shade through a swap or a roll, and that seeds deal the drawings that they always have.
- The picture, with the vertical strand on top, and the highlights and their colors, which the tests read back off the screen.
- That each key does its job, and that the keys can make the moves that solve a loop. That Space takes the nearest kink, and that the cursor stays with its strands.
- That the question before quitting is shown, and that the up and down arrows only scroll the help, at any size.
- That the arrows bring all of the replay's grid into view, a line at a time, at nine sizes from 40 by 12 up and after random resizes. That they do nothing where it fits, and never close it. The replay's pace, which is also timed on the built program at level 100.
- That an arrow never moves the cord, wherever the gaps between its bytes fall, and that an `A` that isn't part of one still rolls the grid.
- That only `r` and then `y` start over, that the question is shown, and that the next tangle is the same as without it. That before the verdict the whole screen is then as it was dealt, apart from the hints' total, and within a second at level 100.
- That every word and picture of the help can be read from 40 by 12 up, and that each key under the board is on one line with its meaning. The tests read them back at every width from 40 to 100, and the help at other heights and at random sizes too.
- That you never need undo to solve a loop, on random grids of up to 9 by 9. Beyond that, it rests on Dynnikov's theorem (2006), that these moves shrink any plain loop from any position.
- That a hint's way is a shortest one, and that following it brings the marked run one move nearer. The tests compare it with trying every move, on grids of up to 10 by 10 and on five hard ones of 16 by 16.
- That following the hints unties any loop, so that only a knot is a dead end. The tests follow them on random grids of up to 9 by 9 and on scrambles of up to 16 by 16. Beyond those, it rests on Dynnikov's theorem too.
- That a hint names the right key, that its mark and the cursor are in view, and that cords that are drawn alike get the same hint and are paid for once.
- That a hint comes within a second, at level 100. Timed by hand, over a million positions from dealt tangles took at most 14 ms, and giving up takes about a quarter of a second. Up to 16 by 16 nothing bounds the time: positions that a program bred to be hard, and that weren't dealt, mostly took under a second, but one took 4.5.
- That the header keeps the level, the score and the hints whole from 40 columns up.
- The exact points, each tangle's exact size, the options, that games without `--seed` differ, and that loops and knots come about equally often.

## What's checked as it runs
Indexes and arithmetic that the compiler couldn't prove safe, that each known knot's table is a valid grid, that the dealer chose only legal twists, and that the way behind a hint is made of allowed moves and ends at a kink. Up to 12 by 12, the dealer also counts each tangle's crossings, and scrambles again until they're the set number for its size.
