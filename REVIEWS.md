# Reviews

## 2027-01-06, at 5fe9887
No bug found.

### What I tried
- About 33,000 random keys in 48 games on the built program, starting at levels 1 to 12, with 264 verdicts. A separate model read the cord off the screen, and checked each move, refusal, undo, restart, hint price, score and level. It checked each verdict by the knot's determinant, and each hint's distance by trying every move.
- Following the hints through some 26,000 deals, from 7 by 7 to 106 by 106, many with random moves in between. Every loop reached the square and every knot a dead end. Each hint brought the same marked run one move nearer, none gave up, and the slowest took 13 ms. Loops and knots came about equally often, with about the same crossings.
- Starting over twice, after a verdict, during the replay, and after 10,000 rolls at level 100, where it took 14 ms.
- 750 resizes during play, from 0 by 0 to 400 by 150. Refusals and hints on grids that don't fit, where a strand in the way or the mark was always in view.
- Pasted text, function keys, arrows with modifiers, Esc just before another key, signals during the replay, options out of range and no terminal.
- The limit on hints that README.md names. The two longest ways in the tests, at 16 by 16, took at most 0.5 s, and giving up on larger grids took 0.2 s.

### For the owner to decide
These are as NOTES.md or README.md says, so they aren't bugs.
- **The replay can be hard to use.** At 40 by 12 it's cut off from level 1 on. With `--level 4 --seed 7` there, `k` `y` `v` ends on a stevedore knot with two of its eight rows out of sight, and it can't be scrolled. With `--level 100 --seed 1` it has about 680 moves, which is nearly three minutes, and at 80 by 24 it begins with 20 of the 106 rows in view.
- **Starting over after the verdict earns nothing.** With `--seed 4`, `k` `y` `r` `y` leaves the score at -70, and `k` does nothing. The ticket says "for the usual points". This is the open question in NOTES.md.
