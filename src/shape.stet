// What a tangle really is: a plain loop, or one of the knots of up to six crossings.
import ./grid { Grid, smallest_size }

// Each has its smallest grid, as the columns and rows in the order that the cord visits them.
pub table Shape | title: Str              | columns: [Size]          | rows: [Size] {
  plain_loop    | "plain loop"            | [0, 1]                   | [0, 1]
  trefoil       | "trefoil knot"          | [0, 2, 4, 1, 3]          | [0, 2, 4, 1, 3]
  figure_eight  | "figure-eight knot"     | [0, 2, 4, 1, 5, 3]       | [0, 3, 1, 5, 2, 4]
  cinquefoil    | "cinquefoil knot"       | [0, 2, 4, 6, 1, 3, 5]    | [0, 2, 4, 6, 1, 3, 5]
  three_twist   | "three-twist knot"      | [0, 2, 4, 1, 6, 3, 5]    | [0, 3, 1, 6, 4, 2, 5]
  stevedore     | "stevedore knot"        | [0, 2, 4, 1, 6, 3, 7, 5] | [0, 3, 1, 6, 2, 4, 7, 5]
  miller        | "Miller Institute knot" | [0, 2, 4, 6, 1, 3, 7, 5] | [3, 1, 6, 4, 2, 0, 5, 7]
  six_three     | "6₃ knot"               | [0, 2, 4, 7, 1, 6, 3, 5] | [0, 4, 2, 7, 1, 5, 3, 6]
}

pub fn Shape.is_knot(self) -> Bool { self != :plain_loop }

pub fn Shape.grid(self) -> Grid {
  claim (result.size() == smallest_size) == not @is_knot()

  Grid.of(@columns, @rows) else panic("each shape has a valid grid")
}
