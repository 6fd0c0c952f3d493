import ./test_helpers/alexander { fingerprint, fingerprint_of }
import ./test_helpers/samples { SmallSize, any_grid, column, grid_of, row, trefoil }

test "a grid is square, and at least 2 by 2" {
  expect Grid.of([0], [0]) is none and Grid.of([0, 1], [0, 1, 2]) is none
}

test "a run goes from one corner of the cord to the next" {
  expect trefoil().run(row(0)) == Run { low: 0, high: 2 }
  expect trefoil().run(row(3)) == Run { low: 0, high: 3 }
  expect trefoil().run(column(0)) == Run { low: 0, high: 3 }
  expect trefoil().run(column(4)) == Run { low: 2, high: 4 }
}

test "runs that are nested, clear or end to end may swap" {
  nested = grid_of([0, 3, 1, 2], [0, 2, 1, 3])
  expect nested.allows(:swap(row(0)))
  expect nested.after(:swap(row(0))) == grid_of([0, 3, 1, 2], [1, 2, 0, 3])
  expect grid_of([0, 1, 2, 3], [0, 2, 1, 3]).allows(:swap(row(0)))
  expect grid_of([0, 1, 2], [0, 1, 2]).allows(:swap(row(0)))
}

test "no lines of the smallest trefoil may swap" {
  expect not trefoil().allows(:swap(Line { axis: each(Axis.all), place: each(0..6) }))
}

test "a roll carries an edge to the opposite side" {
  expect trefoil().after(:roll(:row, :back)) == grid_of([0, 2, 4, 1, 3], [4, 1, 3, 0, 2])
  expect trefoil().after(:roll(:column, :on)) == grid_of([1, 3, 0, 2, 4], [0, 2, 4, 1, 3])
}

test "removing a kink shrinks the grid, down to the square" {
  stair = grid_of([0, 1, 2], [0, 1, 2])
  expect stair.kinks() == [row(0), row(1), column(1), column(2)]
  expect not stair.allows(:remove_kink(row(2))) and not stair.allows(:remove_kink(row(3)))
  square = stair.after(:remove_kink(each(stair.kinks())))
  expect square.size() == smallest_size and square.kinks().is_empty()
}

test "a kink can be added anywhere, and leaves the knot as it was" {
  line = Line { axis: each(Axis.all), place: each(0..=5) }
  kinked = trefoil().with_kink(line, each(0..5), each(Way.all))
  expect kinked.size() == 6 and kinked.kinks().has(line)
  expect fingerprint(kinked) == fingerprint(trefoil())
}

test "the fingerprint tells a knot from a loop, and notices a forbidden swap" {
  expect fingerprint(grid_of([0, 1], [0, 1])) == 1
  expect fingerprint(trefoil()) == fingerprint_of([1, -1, 1]) and fingerprint(trefoil()) != 1
  expect fingerprint(trefoil().with_order(:row, trefoil().rows.swapped(0))) == 1
}

test "no allowed move changes the knot" (size: SmallSize, seed: u64) {
  cord = any_grid(size, seed)
  knot = fingerprint(cord)
  for axis in Axis.all {
    var moves: List<Move> = [:roll(axis, :back), :roll(axis, :on)]
    for place in 0..size {
      moves += [:swap(Line { axis, place }), :remove_kink(Line { axis, place })]
    }

    for move in moves {
      if cord.allows(move) { expect fingerprint(cord.after(move)) == knot }
    }
  }
}

test "sliding a line swaps it, or rolls it off the edge" {
  expect trefoil().slide(row(2), :back) == :swap(row(1))
  expect trefoil().slide(column(2), :on) == :swap(column(2))
  expect trefoil().slide(row(0), :back) == :roll(:row, :back)
  expect trefoil().slide(column(4), :on) == :roll(:column, :on)
  expect trefoil().beside(row(0), :back) == row(4) and trefoil().beside(row(4), :on) == row(0)
}

test "the strands in the way of a swap, and of a run that isn't a kink" {
  expect trefoil().in_the_way(:swap(row(0))) == [row(0), row(1), column(2), column(1)]
  expect trefoil().in_the_way(:remove_kink(column(0))) == [column(0), row(1), row(2)]
}

// Searches the swaps and rolls for a kink, and removes the first that it finds.
fn shrunk(start: Grid) -> Grid? {
  var waiting = Deque<Grid>(), seen = Set<(List<Size>, List<Size>)>()
  waiting.push_back(start)
  while waiting.pop_front() is some(cord) {
    if cord.kinks().first() is some(kink) { return cord.after(:remove_kink(kink)) }
    key = (cord.columns.places, cord.rows.places)
    if seen.has(key) { continue }
    seen.add(key)
    for axis in Axis.all {
      for place in 0..cord.size() {
        move = cord.slide(Line { axis, place }, :on)
        if cord.allows(move) { waiting.push_back(cord.after(move)) }
      }
    }
  }

  none
}

// No knot that fits on grids this small has the polynomial of a plain loop.
test "any plain loop shrinks to the square with no undo, and any knot gets stuck" (seed: u64) {
  for size in 3..=9 {
    start = any_grid(size, seed)
    var cord = copy start
    while shrunk(cord) is some(smaller) { cord = smaller }
    expect (cord.size() == smallest_size) == (fingerprint(start) == 1)
  }
}
