import ./shape { Shape }
import ./test_helpers/alexander { fingerprint }
import ./test_helpers/samples { any_grid, row, scrambled, traced_from_corner, trefoil, wandered }
import ./test_helpers/slow_search { distance_to_kink }

test "a kink, a dead end and the square each have their own answer" {
  expect hint_for(trefoil().with_kink(row(0), 3, :on)) == :kink(row(0))
  expect hint_for(trefoil()) == :dead_end and hint_for(Shape.plain_loop.grid()) == :square
}

// Does as the hints say until there's nothing more to do, and returns the cord then.
fn followed(start: Grid) -> Grid {
  var cord = copy start
  loop {
    match hint_for(cord) {
      :kink(line) => cord = cord.after(:remove_kink(line))
      :lead(lead) => {
        next = cord.after(lead.move)

        // The same strand stays marked, and comes one move nearer to being the kink.
        axis = lead.future_kink.axis
        place = next.order(axis).places[cord.order(axis).index_of(lead.future_kink.place)]
        if lead.distance == 1 {
          expect hint_for(next) == :kink(Line { axis, place })
        } else {
          :lead(nearer) = hint_for(next) else panic("the way goes on")
          expect nearer.distance == lead.distance - 1 and nearer.future_kink == Line { axis, place }
        }

        cord = next
      }
      :dead_end | :square | :not_found => return cord
    }
  }
}

// No knot that fits on grids this small has the polynomial of a plain loop.
test "the hints untie any small loop, and take any small knot to a dead end" (seed: u64) {
  for size in 2..=9 {
    start = any_grid(size, seed)
    expect hint_for(followed(start)) == if fingerprint(start) == 1 { :square } else { :dead_end }
  }
}

test "up to 16 by 16, the hints shrink any tangle to its shape's size, even after bad play" {
  (shape, size) = (each(Shape.all), each(10, 13, 16))
  puzzle = scrambled(shape, size, u64(size + each(0, 100)))
  cord = followed(wandered(puzzle.tangle(), 200, 1))
  expect cord.size() == shape.grid().size()
  expect hint_for(cord) == if shape.is_knot() { :dead_end } else { :square }
}

test "a lead's distance is the true one" {
  cord = wandered(scrambled(:plain_loop, 9, u64(each(0..10))).tangle(), 50, 1)
  :lead(lead) = hint_for(cord) else panic("a scramble hides its kinks")
  expect distance_to_kink(cord) == lead.distance
  expect distance_to_kink(cord.after(lead.move)) == lead.distance - 1
}

test "cords that are drawn alike get the same hint" {
  cord = wandered(scrambled(:plain_loop, 10, u64(each(0..10))).tangle(), 20, 1)
  other = traced_from_corner(cord, each(1, 4, 9), each(false, true))
  expect other != cord and every place in 0..10 { other.run(row(place)) == cord.run(row(place)) }
  expect hint_for(other) == hint_for(cord)
}
