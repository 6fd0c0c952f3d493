import ./shape { Shape }
import ./test_helpers/alexander { fingerprint }
import ./test_helpers/samples { any_grid, scrambled }

test "each knot is a dead end on its smallest grid" {
  expect is_dead_end(each(Shape.all.filter(shape => shape.is_knot())).grid())
}

test "a knot that can still shrink isn't a dead end, even with no kink in sight" {
  cord = scrambled(:trefoil).tangle()
  expect cord.kinks().is_empty() and not is_dead_end(cord)
}

// No knot that fits on grids this small has the polynomial of a plain loop.
test "only a knot is a dead end" (seed: u64) {
  for size in 3..=9 {
    var cord = any_grid(size, seed)
    while cord.kinks().first() is some(kink) { cord = cord.after(:remove_kink(kink)) }
    if cord.size() > 2 and is_dead_end(cord) { expect fingerprint(cord) != 1 }
  }
}
