// Grids and puzzles for the tests.
import random
import ./grid { Grid, Line }
import ./puzzle { Puzzle }
import ./scramble
import ./shape { Shape }

pub type SmallSize = Size where 2 <= it <= 12

pub fn grid_of(columns: [Size], rows: [Size]) -> Grid {
  Grid.of(columns, rows) else panic("that isn't a grid")
}

pub fn row(place: Size) -> Line { Line { axis: :row, place } }
pub fn column(place: Size) -> Line { Line { axis: :column, place } }

pub fn trefoil() -> Grid { grid_of([0, 2, 4, 1, 3], [0, 2, 4, 1, 3]) }

// Any cord at all, and not just one that the game would deal.
pub fn any_grid(size: SmallSize, seed: u64) -> Grid {
  var rng = random.new(seed)
  lines: List<Size> = List.filled_by(size, place => place)
  grid_of(rng.sample(lines, size), rng.sample(lines, size))
}

pub fn scrambled(shape: Shape) -> Puzzle {
  var rng = random.new(1)
  scramble.scramble(shape, 7, edit rng)
}
