# Reviews

## 2027-01-06, at 5fe9887
No bug found.

### What I tried
- About 33,000 random keys in 48 games on the built program, starting at levels 1 to 12, with 264 verdicts. A separate model read the cord off the screen, and checked each move, refusal, undo, restart, hint price, score and level. It checked each verdict by the knot's determinant, and each hint's distance by trying every move.
- Following the hints through some 26,000 deals, from 7 by 7 to 106 by 106, many with random moves in between. Every loop reached the square and every knot a dead end. Each hint brought the same marked run one move nearer, none gave up, and the slowest took 13 ms. Loops and knots came about equally often, with about the same crossings.
- Starting over twice, after a verdict, during the replay, and after 10,000 rolls at level 100, where it took 14 ms.
- 750 resizes during play, from 0 by 0 to 400 by 150. Refusals and hints on grids that don't fit, where a strand in the way or the mark was always in view.
- Pasted text, function keys, arrows with modifiers, Esc just before another key, signals during the replay, options out of range and no terminal.
- The limit on hints that README.md names. The two longest ways in the tests, at 16 by 16, took at most 0.5 s, and giving up on larger grids took 0.2 s.

### For the owner to decide
These are as NOTES.md or README.md says, so they aren't bugs.
- **The replay can be hard to use.** At 40 by 12 it's cut off from level 1 on. With `--level 4 --seed 7` there, `k` `y` `v` ends on a stevedore knot with two of its eight rows out of sight, and it can't be scrolled. With `--level 100 --seed 1` it has about 680 moves, which is nearly three minutes, and at 80 by 24 it begins with 20 of the 106 rows in view.
- **Starting over after the verdict earns nothing.** With `--seed 4`, `k` `y` `r` `y` leaves the score at -70, and `k` does nothing. The ticket says "for the usual points". This is the open question in NOTES.md.

## 2027-01-06, second review, at f2a1ee1
One minor bug. I saw no wrong move, verdict or hint, and no crash.

### Bug: the cord's colors hint at the answer
**Input.** Open `--level 1 --seed N` at 80 by 24 with 256 colors, for each N from 20001 to 22000. Make no move, note which column's strand is teal (color 38), and press `k` `y`. Do the same at levels 2 and 4.

**The right answer.** The share of knots is about the same wherever the teal strand is. Rule 8 in NOTES.md says that nothing on the screen depends on the answer, except the tangle itself. The colors aren't part of the tangle, since "cords that are drawn the same are the same cord". `--seed 20` and `--seed 23` open with the same drawing, and the teal strand is in column 7 in one and column 1 in the other.

**What it did.** At each level 48% were knots, but:

| Level | Knots, with teal in column 1 or 2 | Knots, with teal just right of the middle |
|-|-|-|
| 1 | 561 of 904, or 62% | 86 of 357, or 24%, in columns 5 and 6 |
| 2 | 478 of 750, or 64% | 49 of 173, or 28%, in column 6 |
| 4 | 438 of 664, or 66% | 64 of 283, or 23%, in columns 7 and 8 |

So "it's a knot just when the teal strand is in the first two columns" is right about 63% of the time, without a look at the crossings. I chose that rule on other seeds. It's minor, since it only shifts the odds, and the shades are close enough that few players would notice.

### What I tried
- Guessing the answer from one feature of the opening tangle, on 56,000 deals from 7 by 7 to 30 by 30. Counting crossings or kinks did no better than chance.
- The hint for every cord without a kink up to 8 by 8, which is 975,956 drawings, against a separate model that tries every move. Each distance and each of the 40,540 dead ends was right, no move was refused, and the same run stayed marked until it was the kink.
- The limit on hints, by bad but legal play: 600 dealt tangles of 10, 16, 17 and 30 rows, each with 5,000 tries at moving away from a kink. No hint gave up.
- Play beyond level 100, through 240 tangles to about level 215, at 40 by 12. By then a deal took 0.6 s, and the game used 17 MB. The slowest hint took 30 ms, and the header stayed whole with a score of -16010.
- In tmux: Ctrl-Z and `fg` during a question and the replay, a resize while suspended, Ctrl-L, the terminal's state after Ctrl-C, redirected input and output, and the largest seed.
- Closing the terminal during play, the help and the replay. `NO_COLOR`, and `TERM` as dumb, vt100, linux or empty.
- Keys as other terminals send them (application mode, kitty, rxvt and the Linux console), mouse reports, a terminal's own replies, and bytes that aren't UTF-8.

### For the owner to decide
Nothing in SPEC.md, README.md or NOTES.md rules these out.
- **Level 1 has few tangles, and their look tells something.** 10,000 deals gave 435 drawings, and one trefoil came 357 times. Counting the swaps that would be refused guesses the answer 75% of the time at level 1, 62% at level 2, and no better than chance from level 4.
- **On a slow link, an arrow can roll the grid.** If the bytes of Up arrive 80 ms apart, its last byte is taken as `A`. At 40 ms it's read rightly. `u` takes the roll back.
