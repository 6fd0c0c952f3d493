import ./samples { column, grid_of, row }

test "a kink one step to the left is nearer than one that's two steps up" {
  cord = grid_of([0, 2, 1, 3], [2, 0, 3, 1])
  expect cord.kinks() == [row(0), column(0)]
  expect likeliest_kink(cord, Spot { column: 1, row: 2 }) == column(0)
}
