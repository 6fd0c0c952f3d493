import ./test_helpers/nearest_kink { expect_nearest }
import ./test_helpers/samples { SmallSize, any_grid, column, grid_of, row }

test "a kink one step to the left is nearer than one that's two steps up" {
  cord = grid_of([0, 2, 1, 3], [2, 0, 3, 1])
  expect cord.kinks() == [row(0), column(0)]
  expect likeliest_kink(cord, Spot { column: 1, row: 2 }) == column(0)
}

test "the nearest kink is chosen on any grid, from anywhere" (size: SmallSize, seed: u64) {
  cord = any_grid(size, seed)
  if cord.kinks().is_empty() { return }
  for y in 0..size {
    for x in 0..size {
      cursor = Spot { column: x, row: y }
      expect_nearest(cord, cursor, likeliest_kink(cord, cursor))
    }
  }
}
