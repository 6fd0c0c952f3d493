# Knot or Plain Loop

Is this tangle a true knot, or just a loop in disguise? This is a puzzle for the terminal. You get a closed cord on a grid, with one straight run in each row and column, and the vertical strand on top at every crossing. You slide its strands around and remove its kinks, and no move ever passes the cord through itself. You win by shrinking it to a plain square, or by rightly calling it a knot. Each win brings a bigger tangle.

## Build and play
You need Stet, and a terminal that's at least 40 by 12. It's best at 80 by 24 or larger.

    stet build
    tmp/main --seed 4

A seed deals the same tangles each time, and without one they're random. `--level 5` starts further on. Seed 4 deals the tangle on the left, which a taller terminal draws larger. The heavy lines are the selected row and column.

    As it's dealt                   After Up, Up and s              After space

                  ▼                               ▼                               ▼
      ╭───────────┓   ·   ·   ·       ╭───────────┓   ·   ·   ·       ╭───────────┓   ·   ·
      │   ╭───────┃───────────╮       │   ·   ╭───┃───────╮   ·       │   ·   ╭───┃───────╮
      │   │   ╭───┃───────╮   │     ▶ │   ┏━━━│━━━┃━━━━━━━│━━━┓     ▶ │   ┏━━━│━━━┃━━━┓   │
    ▶ │   │   │   ┃   ┏━━━│━━━┛       │   │   │   ┃   ╭───│───╯       ╰───│───│───┃───│───╯
      ╰───│───│───┃───│───╯   ·       ╰───│───│───┃───│───╯   ·       ·   ╰───│───┛   │   ·
      ·   ╰───│───┛   │   ·   ·       ·   ╰───│───┛   │   ·   ·       ·   ·   ╰───────╯   ·
      ·   ·   ╰───────╯   ·   ·       ·   ·   ╰───────╯   ·   ·

Press Up twice to select the second row, and `s` to swap it with the row below. They may swap because one run lies inside the other. The run in the last column is now just one step long, which makes it a *kink*, and it turns green. Press space to remove it, and the grid shrinks from 7 by 7 to 6 by 6. Go on like that, with `h` if you're stuck, and this tangle ends as a square.

| Key | What it does |
|-|-|
| arrows | Select a row and a column, or scroll the help or the replay |
| `w` `s` | Swap the row with the one above or below, if their runs are nested or clear of each other |
| `a` `d` | Do the same with the column, left or right |
| `W` `A` `S` `D` | Roll the grid, which carries an edge around to the opposite side |
| space | Remove the nearest kink |
| `u` or Backspace | Undo a move |
| `r`, then `y` | Start this tangle over |
| `h` | Get a hint, which may cost points |
| `k`, then `y` | Call it a knot |
| `v`, Enter | After the verdict, watch a replay of the answer, or go on to the next tangle |
| `?` | Read the help |
| `q` | Quit. If there's anything to lose, press it twice |

A refused move shows the strands in the way as red double lines. The cord shades along its length to help you follow it, and a grid that's too large for the terminal scrolls with the cursor.

### Points
A win earns 10 points for each row that the tangle began with, and 10 more for each row that you removed. A wrong call costs 10 for each row that it began with, and the next tangle is the same size. Starting over is free, but the rows that you removed before it earn nothing.

### Hints
A hint gives the first move of a shortest way to a kink. It names the key, puts the cursor where that key works, and marks the run that will become the kink with dashes. If there's a kink already, it selects one. If no moves lead to a kink, it says "Dead end", and you still have to call the knot.

A hint that gives a swap or a roll costs 10, once for each cord. The first dead end in a tangle costs 10 for each row that it began with. Other hints are free, and so are all hints after the verdict. They come off a win, but always leave you at least 10, and a wrong call costs no more for them.

### Limits
The first two levels are a warm-up. They have few tangles, and a practiced eye can often guess the answer from the drawing.

Up to 16 by 16, which is level 10, a hint is always exact, even if it's late. Over a million positions from dealt tangles each took at most 14 ms, but nothing bounds the time, and one that a program bred to be hard took 4.5 seconds. On a larger grid a hint never says "Dead end", and it may give up after about a quarter of a second and say "No hint found."

On a slow link, an arrow is still an arrow, however far apart its bytes arrive. But its first byte is Esc, and if the rest is more than 50 ms late, that can't be told from the Esc key. It then closes the help or the replay, or withdraws a question, before the arrow moves the cursor. A slow arrow with Shift or Ctrl can still roll the grid, which `u` takes back.

## What's proved
`stet prove` proves these of the game's state, for grids of every size.

**No move cheats.** The cord is always one closed loop, with one run in each row and column. Neighbors may swap exactly when their runs are nested or clear, and no swap passes the cord through itself. That proof pictures the two runs as arches that pass each other, and leaves out the square, which a swap just turns over. Only a run one step long can be removed, and each move leaves every other run between the same strands. A refused move changes nothing, and what's found in the way of a swap is its two runs and the two strands that hook them.

**The verdict is true.** Allowed moves lead from a plain loop's tangle to the square. None lead there from a knot, because each of the game's knots has a coloring (Fox's) that the square lacks, and no move changes that. A tangle is settled only by reaching the square, or by a confirmed call, which wins exactly when it's a knot. The first verdict stands, and the answer can't be replayed before it. Two dealt tangles that are drawn alike are the very same cord, so a tangle holds nothing that its drawing doesn't show.

**You don't lose your work.** Only your moves, undo, starting over and going on to the next tangle change the cord. Undo takes back the last move on every screen, and after any verdict. Starting over asks first, gives you exactly the tangle that was dealt, and doesn't change the verdict, the score or the random numbers that later tangles come from. Reading the help and scrolling the replay change nothing in the game. Quitting asks first, unless you're on the first tangle with no verdict and no move to undo.

**Points and levels go the right way.** A win earns at least 10, and a wrong call costs 10 for each row that the tangle began with. After the verdict, nothing changes a tangle's points. Going on keeps the score, raises the level by one if you won, and deals a tangle with at least six more rows than its level.

**A hint does no harm.** It's worked out from the cord alone, and doesn't change the cord, what undo will do, the verdict or the score. Only a hint adds to the total for hints, and nothing refunds it. If there's a kink, the hint selects one, and if it gives a swap, the cursor is on the line that makes it. No allowed moves lead from a "Dead end" to a kink, and only beyond 16 by 16 can a hint give up.

The proofs don't reach the keys or the screen, apart from some of the arithmetic of scrolling. They don't rule out a crash, or show that dealing a tangle or looking for a hint ends.

## What's only tested
`stet test --scripts` runs the tests, which cover the rest.

**Keys and screens.** The tests press keys and read the screen back, at sizes from 40 by 12 up. That covers what each key does, slow arrows, the picture and its colors, the header, the questions, the help and the replay. It also covers secrecy: until the verdict, two players who were dealt the same drawing must see the same screen, even if their answers differ.

**Knots.** That each knot is the one that it's named for, and that no move turns one kind into another, is tested by Alexander polynomials, for moves on grids of up to 12 by 12 and deals of up to 16 by 16. That you never need undo to solve a loop is tested on random grids of up to 9 by 9. Beyond that it rests on Dynnikov's theorem (2006), that these moves shrink any plain loop from any position.

**Hints.** That a hint's way is a shortest one is tested against trying every move, on grids of up to 10 by 10 and on five hard ones of 16 by 16. That following the hints unties any loop, so that only a knot is a dead end, is tested on scrambles of up to 16 by 16, and otherwise rests on the same theorem. That cords that are drawn alike get the same hint is tested too.

**Numbers.** The tests check a win's exact points, the hints' prices, that the score adds up, each tangle's exact size, the options, that seeds deal the drawings that they always have, and that loops and knots come about equally often. At level 100, a script times hints, starting over and the replay on the built program.

A few things are checked each time that they run instead. They are that a hint's way is made of allowed moves and ends at a kink, that the dealer makes only legal moves from a valid grid, that a tangle of up to 12 by 12 has the set number of crossings, and any index or sum that the compiler couldn't prove safe.
