import ./samples { SmallSize, any_grid, column, grid_of, row }

test "a kink one step to the left is nearer than one that's two steps up" {
  cord = grid_of([0, 2, 1, 3], [2, 0, 3, 1])
  expect cord.kinks() == [row(0), column(0)]
  expect likeliest_kink(cord, Spot { column: 1, row: 2 }) == column(0)
}

// How many arrows it takes to reach either of a kink's corners, without wrapping around.
fn steps_to(cord: Grid, cursor: Spot, kink: Line) -> Int {
  steps = [cord.run(kink).low, cord.run(kink).high].map(place => {
    corner = cursor.on(kink).on(Line { axis: kink.axis.across, place })
    (corner.row - cursor.row).abs() + (corner.column - cursor.column).abs()
  })

  min(steps[0], steps[1])
}

// Expects `taken` to be the nearest kink in a selected line, or failing that the nearest of all.
pub fn expect_nearest(cord: Grid, cursor: Spot, taken: Line) {
  selected = cord.kinks().filter(kink => cursor.line(kink.axis) == kink)
  choices = if selected.is_empty() { cord.kinks() } else { selected }
  expect choices.has(taken)
  expect choices.all(kink => steps_to(cord, cursor, taken) <= steps_to(cord, cursor, kink))
}

test "the nearest kink is chosen on any grid, from anywhere" (size: SmallSize, seed: u64) {
  cord = any_grid(size, seed)
  if cord.kinks().is_empty() { return }
  for y in 0..size {
    for x in 0..size {
      cursor = Spot { column: x, row: y }
      expect_nearest(cord, cursor, likeliest_kink(cord, cursor))
    }
  }
}
