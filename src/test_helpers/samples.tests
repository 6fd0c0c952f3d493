// Grids and puzzles for the tests.
import random
import ../game { Game }
import ../grid { Grid, Line }
import ../puzzle { Puzzle }
import ../round { Round }
import ../scramble { TangleSize, scramble }
import ../search { shortest_way }
import ../shape { Shape }
import ./slow_search { shifts }

pub type SmallSize = Size where 2 <= it <= 12

pub fn grid_of(columns: [Size], rows: [Size]) -> Grid {
  Grid.of(columns, rows) else panic("that isn't a grid")
}

pub fn row(place: Size) -> Line { Line { axis: :row, place } }
pub fn column(place: Size) -> Line { Line { axis: :column, place } }

pub fn trefoil() -> Grid { grid_of([0, 2, 4, 1, 3], [0, 2, 4, 1, 3]) }

// The cord goes `stride` lines on at each turn, around the edges.
pub fn torus_knot(size: Size, stride: Size) -> Grid {
  places: List<Size> = List.filled_by(size, index => stride * index % size)
  grid_of(places, places)
}

// No two of its lines may swap, however it's rolled, but it's too large to be called a dead end.
pub fn large_dead_end() -> Grid { torus_knot(17, 2) }

// Any cord at all, and not just one that the game would deal.
pub fn any_grid(size: SmallSize, seed: u64) -> Grid {
  var rng = random.new(seed)
  lines: List<Size> = List.filled_by(size, place => place)
  grid_of(rng.sample(lines, size), rng.sample(lines, size))
}

pub fn scrambled(shape: Shape, size: TangleSize = 7, seed: u64 = 1) -> Puzzle {
  var rng = random.new(seed)
  scramble(shape, size, edit rng)
}

// A game at level 1 that begins with this puzzle, in place of the one that was dealt.
pub fn game_with(take puzzle: Puzzle) -> Game {
  var game = Game.new(1, 1)
  game.round = Round.new(puzzle)
  game
}

// The same drawing, traced from `skipped` columns further along the cord, and perhaps backward.
pub fn traced_from_corner(cord: Grid, skipped: Size, is_backward: Bool) -> Grid {
  size = cord.size()
  (step, row_offset) = if is_backward { (-1, -1) } else { (1, 0) }
  grid_of(
    List.filled_by(size, at => cord.columns.places[(skipped + step * at).floor_mod(size)]),
    List.filled_by(
      size,
      at => cord.rows.places[(skipped + step * at + row_offset).floor_mod(size)],
    ),
  )
}

fn length_of_way(cord: Grid) -> Int {
  if shortest_way(cord) is :way(moves) { moves.size } else { 0 }
}

// Plays badly on purpose, by making random moves that take the kink no nearer.
pub fn wandered(start: Grid, tries: Int, seed: u64) -> Grid {
  var cord = copy start, rng = random.new(seed), length = length_of_way(start)
  for _ in 0..tries {
    next = cord.after(rng.choice(shifts(cord)) else panic("a roll is always allowed"))
    next_length = length_of_way(next)
    if next_length >= length { (cord, length) = (next, next_length) }
  }

  cord
}

// A 3 by 3 staircase.
pub fn one_kink() -> Puzzle {
  var puzzle = Puzzle.new(:plain_loop)
  expect puzzle.twist(:add_kink(row(1), 0, :on))
  puzzle
}
