// A closed cord on a square grid, and the moves that may be made on it.
//
// The cord runs down or up its first column to its first row, along that row to its second column,
// and so on, until its last row leads back to its first column. So it can only be one closed loop.
// Crossings aren't stored, since the vertical strand is always on top.
import ./drawings { drawing_decides_grid, tracing_keeps_drawing }
import ./order { Order }

pub table Axis | across: Axis {
  row          | :column
  column       | :row
}

// A row or a column, counted from the top or the left.
pub data Line { axis: Axis, place: Size }

// Where a column meets a row.
pub data Spot { column: Size, row: Size }

pub fn Spot.line(self, axis: Axis) -> Line {
  Line { axis, place: if axis is :row { @row } else { @column } }
}

// The spot that's level with this one, on that line.
pub fn Spot.on(self, line: Line) -> Spot {
  if line.axis is :row {
    Spot { ..self, row: line.place }
  } else {
    Spot { ..self, column: line.place }
  }
}

// Where the cord's run in a row or a column begins and ends.
pub data Run { low: Size, high: Size }

// `back` is up or left, and `on` is down or right.
pub type Way = back | on

pub type Move =
  | swap(Line)       // with the next line
  | roll(Axis, Way)  // shifts every line, and carries the one that falls off to the opposite side
  | remove_kink(Line)

// The size of the plain square.
pub const smallest_size = 2

pub type Grid { pub readonly columns: Order, pub readonly rows: Order }
  claim @columns.size() == @rows.size() and @rows.size() >= smallest_size

// Takes the columns and the rows in the order that the cord visits them.
pub fn Grid.of(columns: [Size], rows: [Size]) -> Grid? {
  if columns.size != rows.size or rows.size < smallest_size { return none }
  Grid { columns: try Order.of(columns), rows: try Order.of(rows) }
}

pub fn Grid.size(self) -> Size { @rows.size() }

pub fn Grid.middle(self) -> Spot { Spot { column: @size() / 2, row: @size() / 2 } }

pub fn Grid.order(self, axis: Axis) -> read Order {
  match axis {
    :row => @rows
    :column => @columns
  }
}

// Whether the cord turns where this column meets this row. It turns into each of its rows from the
// column with the same index, and out of it into the next column.
pub spec fn is_corner(cord: Grid, column: Int, row: Int) -> Bool {
  any i in 0..cord.rows.places.size {
    next = if i + 1 == cord.rows.places.size { 0 } else { i + 1 }
    cord.rows.places[i] == row
      and (cord.columns.places[i] == column or cord.columns.places[next] == column)
  }
}

// Whether the line at `place` has a corner where it meets the line across it at `along`.
pub spec fn turns_at(cord: Grid, axis: Axis, place: Int, along: Int) -> Bool {
  if axis is :row { is_corner(cord, along, place) } else { is_corner(cord, place, along) }
}

// Whether the line at `place` has a corner at each end of `run`, and nowhere else.
spec fn joins_corners(cord: Grid, axis: Axis, place: Int, run: Run) -> Bool {
  run.low < run.high < cord.size() and every along in 0..cord.size() {
    turns_at(cord, axis, place, along) == (along == run.low or along == run.high)
  }
}

// The run of the cord's row or column at `index`.
pub fn Grid.run_at(self, axis: Axis, index: Size) -> Run {
  require index < @size()

  claim joins_corners(self, axis, @order(axis).places[index], result)

  last = @size() - 1
  (from, to) = match axis {
    :row => (@columns.places[index], @columns.places[if index == last { 0 } else { index + 1 }])
    :column => (@rows.places[if index == 0 { last } else { index - 1 }], @rows.places[index])
  }

  Run { low: min(from, to), high: max(from, to) }
}

pub fn Grid.run(self, line: Line) -> Run {
  require line.place < @size()

  claim result.low < result.high < @size()

  // **Each line has just two corners, and its run goes from one to the other.**
  claim joins_corners(self, line.axis, line.place, result)

  @run_at(line.axis, @order(line.axis).index_of(line.place))
}

// Each row's run, from the top. Grids that differ only in where their cord begins, or in which way
// it goes, have the same drawing.
pub fn Grid.drawing(self) -> List<Run> {
  List.filled_by(@size(), place => @run(Line { axis: :row, place }))
}

pub spec fn are_drawn_alike(a: Grid, b: Grid) -> Bool {
  a.size() == b.size() and every column in 0..a.size() {
    every row in 0..a.size() { is_corner(a, column, row) == is_corner(b, column, row) }
  }
}

// Whether the cord begins at the left end of its top row, and sets off along it. A drawing can be
// traced like that in only one way, so such a grid holds nothing that its drawing doesn't show.
pub spec fn starts_at_top_left(cord: Grid) -> Bool {
  cord.rows.places[0] == 0 and cord.columns.places[0] < cord.columns.places[1]
}

// The same drawing, traced from the left end of its top row.
pub fn Grid.retraced(self) -> Grid {
  claim starts_at_top_left(result) and are_drawn_alike(result, self)

  // **Nothing is left of where the cord began before,** since no other grid could be the result.
  claim every other: Grid {
    if starts_at_top_left(other) and are_drawn_alike(other, result) { other == result }
  } by {
    drawing_decides_grid(other, result)
  }

  top = @rows.index_of(0)
  left = @columns.index_of(@run_at(:row, top).low)
  is_backward = left != top
  cord = Grid {
    columns: @columns.traced_from(left, is_backward),
    rows: @rows.traced_from(top, is_backward),
  }

  proof tracing_keeps_drawing(cord, self, left, top, is_backward)
  cord
}

pub fn Run.length(self) -> Int { @high - @low }

// Whether the run passes this place on its way from one end to the other.
pub fn Run.passes(self, place: Int) -> Bool { @low < place < @high }

pub fn Grid.crossing_count(self) -> Int {
  var count = 0
  for row_index, row in @rows.places {
    across = @run_at(:row, row_index)
    for index, column in @columns.places {
      if across.passes(column) and @run_at(:column, index).passes(row) { count += 1 }
    }
  }

  count
}

pub fn Line.next(self) -> Line { Line { axis: @axis, place: @place + 1 } }

// The neighboring line, where opposite edges count as neighbors.
pub fn Grid.beside(self, line: Line, way: Way) -> Line {
  step = if way is :back { -1 } else { 1 }
  Line { axis: line.axis, place: (line.place + step).floor_mod(@size()) }
}

// The move that would take a line to the place beside it: a swap, or at the edge a roll.
pub fn Grid.slide(self, line: Line, way: Way) -> Move {
  match way {
    :back if line.place > 0 => :swap(@beside(line, :back))
    :on if line.place + 1 < @size() => :swap(line)
    else => :roll(line.axis, way)
  }
}

// Whether each run has one end inside the other, and one end outside it.
fn interleave(a: Run, b: Run) -> Bool {
  a.low < b.low < a.high < b.high or b.low < a.low < b.high < a.high
}

pub spec fn are_nested(a: Run, b: Run) -> Bool {
  (a.low <= b.low and b.high <= a.high) or (b.low <= a.low and a.high <= b.high)
}

pub spec fn are_clear(a: Run, b: Run) -> Bool { a.high <= b.low or b.high <= a.low }

// Picture a run as an arch that stands on its two ends, as tall as it's long. A row's arch hangs
// below the grid and a column's rises above it, which keeps the vertical strand on top. In a swap,
// two arches slide through one plane, and this says which points of that plane an arch takes up.
spec fn is_on_arch(run: Run, along: Int, height: Int) -> Bool {
  top = run.high - run.low
  is_on_leg = (along == run.low or along == run.high) and 0 <= height <= top
  is_on_leg or (height == top and run.low <= along <= run.high)
}

// Two runs that end in the same line are joined there by the cord.
spec fn are_joined_at(a: Run, b: Run, along: Int) -> Bool {
  (along == a.low or along == a.high) and (along == b.low or along == b.high)
}

spec fn pass_without_touching(a: Run, b: Run) -> Bool {
  every along: Int {
    every height: Int {
      if is_on_arch(a, along, height) and is_on_arch(b, along, height) {
        are_joined_at(a, b, along)
      }
    }
  }
}

pub fn Grid.allows(self, move: Move) -> Bool {
  // Neighbors may be swapped exactly when their runs are nested or clear of each other.
  claim if move is :swap(line) and line.place + 1 < @size() {
    result
      == (are_nested(@run(line), @run(line.next())) or are_clear(@run(line), @run(line.next())))
  }

  // **No swap passes the cord through itself.** Two runs that cover the same span are a whole
  // cord by themselves, the plain square, which a swap just turns over.
  claim if result and move is :swap(line) and @size() > smallest_size {
    pass_without_touching(@run(line), @run(line.next()))
  }

  claim if move is :roll(_, _) { result }

  // A kink is a run with no line between its ends, so there's no strand for it to be caught on.
  claim if move is :remove_kink(line) and line.place < @size() {
    result == (@size() > smallest_size and @run(line).high == @run(line).low + 1)
  }

  match move {
    :swap(line) => line.place + 1 < @size() and not interleave(@run(line), @run(line.next()))
    :roll(_, _) => true
    :remove_kink(line) => line.place < @size() and @is_kink(line)
  }
}

fn Grid.is_kink(self, line: Line) -> Bool {
  require line.place < @size()

  @size() > smallest_size and @run(line).length() == 1
}

pub fn Grid.kinks(self) -> List<Line> {
  claim every line: Line { result.has(line) == @allows(:remove_kink(line)) }

  var kinks = List<Line>()
  for done, axis in Axis.all {
    for place in 0..@size() {
      invariant every line: Line {
        is_done = Int(line.axis) < done or (line.axis == axis and line.place < place)
        kinks.has(line) == (is_done and @allows(:remove_kink(line)))
      }

      if @is_kink(Line { axis, place }) { kinks.push(Line { axis, place }) }
    }
  }

  kinks
}

// The strands that stop a move. For a swap, they're the two runs and the two strands that hook them
// together. For a run that's too long to be a kink, they're it and the lines between its ends.
pub fn Grid.in_the_way(self, move: Move) -> List<Line> {
  claim if @allows(move) { result.is_empty() }
  claim if move is :swap(line) and line.place + 1 < @size() and not @allows(move) {
    result.size == 4
      and result[0] == line
      and result[1] == line.next()
      and hooks(@run(line), @run(line.next()), line.axis, result[2])
      and hooks(@run(line.next()), @run(line), line.axis, result[3])
  }

  claim if move is :remove_kink(line) and line.place < @size() and not @allows(move) {
    result.size == @run(line).length() and result[0] == line and every i in 1..result.size {
      result[i].axis != line.axis and result[i].place == @run(line).low + i
    }
  }

  match move {
    _ if @allows(move) => []
    :swap(line) if line.place + 1 < @size() => {
      (first, second) = (@run(line), @run(line.next()))
      axis = line.axis.across
      [
        line,
        line.next(),
        Line { axis, place: if second.passes(first.low) { first.low } else { first.high } },
        Line { axis, place: if first.passes(second.low) { second.low } else { second.high } },
      ]
    }
    :remove_kink(line) if line.place < @size() => {
      run = @run(line)
      var strands: List<Line> = [line]
      for place in run.low + 1..run.high { strands.push(Line { axis: line.axis.across, place }) }
      strands
    }
    else => []  // The move is off the grid.
  }
}

// Whether `strand` leaves an end of `run` that lies inside `other`. Both runs are along `axis`.
spec fn hooks(run: Run, other: Run, axis: Axis, strand: Line) -> Bool {
  strand.axis != axis
    and (strand.place == run.low or strand.place == run.high)
    and other.low < strand.place < other.high
}

// Whether `after` is the same cord, with each line along `axis` carried to `destination(place)`.
spec fn carries(before: Grid, after: Grid, axis: Axis, destination: fn(Int) -> Int) -> Bool {
  after.order(axis.across) == before.order(axis.across) and every i in 0..before.size() {
    after.order(axis).places[i] == destination(before.order(axis).places[i])
  }
}

spec fn exchanged(place: Int, a: Int, b: Int) -> Int {
  if place == a { b } else if place == b { a } else { place }
}

// Whether `after` lacks only the cord's line at `index`, and has the others in the same order.
spec fn drops(before: Order, after: Order, index: Int) -> Bool {
  after.size() == before.size() - 1 and every i in 0..after.size() {
    kept = before.places[if i < index { i } else { i + 1 }]
    after.places[i] == if kept > before.places[index] { kept - 1 } else { kept }
  }
}

pub fn Grid.after(self, move: Move) -> Grid {
  proved require @allows(move)

  // A move does what it says, and nothing more.
  claim match move {
    :swap(line) => carries(self, result, line.axis, at => exchanged(at, line.place, line.place + 1))
    :roll(axis, :back) => carries(self, result, axis, at => (at - 1).floor_mod(@size()))
    :roll(axis, :on) => carries(self, result, axis, at => (at + 1).floor_mod(@size()))
    :remove_kink(line) => {
      index = @order(line.axis).index_of(line.place)
      drops(@columns, result.columns, index) and drops(@rows, result.rows, index)
    }
  }

  match move {
    :swap(line) => @with_order(line.axis, @order(line.axis).swapped(line.place))
    :roll(axis, :back) => @with_order(axis, @order(axis).rolled_back())
    :roll(axis, :on) => @with_order(axis, @order(axis).rolled_on())
    :remove_kink(line) => {
      // The cord's row and column at one index meet at a corner. One of them is the kink, and the
      // run in the other joins up with the run beside it, at the kink's far end.
      index = @order(line.axis).index_of(line.place)
      Grid { columns: @columns.without(index), rows: @rows.without(index) }
    }
  }
}

// Adds `line` to the grid, with a kink in it, which the cord reaches at `index`. That splits a run
// in two, and `side` says where the new half goes.
pub fn Grid.with_kink(self, line: Line, index: Size, side: Way) -> Grid {
  require line.place <= @size(), index < @size()

  claim result.allows(:remove_kink(line)) and result.after(:remove_kink(line)) == self

  beside = match line.axis {
    :row => @columns.places[index]
    :column => @rows.places[if index == 0 { @size() - 1 } else { index - 1 }]
  }

  gap = if side is :back { beside } else { beside + 1 }
  (column, row) = if line.axis is :row { (gap, line.place) } else { (line.place, gap) }
  Grid { columns: @columns.with_line(index, column), rows: @rows.with_line(index, row) }
}

fn Grid.with_order(self, axis: Axis, take order: Order) -> Grid {
  proved require order.size() == @size()

  match axis {
    :row => Grid { columns: @columns, rows: order }
    :column => Grid { columns: order, rows: @rows }
  }
}
