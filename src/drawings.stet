// Proofs about drawings: what each move does to one, and that the drawing is all that matters of a
// grid, whichever corner it's traced from.
//
// The runs along one axis give all of the cord's corners, so saying where they go says everything.
import ./grid {
  Axis, Grid, Line, Move, Run, Way, are_drawn_alike, is_corner, starts_at_top_left, turns_at,
}
import ./order { is_traced_from, reached }

pub spec fn run_of(cord: Grid, axis: Axis, place: Int) -> Run {
  opaque

  require 0 <= place < cord.size()
  claim result.low < result.high < cord.size()

  cord.run(Line { axis, place })
}

pub spec fn ends_at(run: Run, along: Int) -> Bool { along == run.low or along == run.high }

// A run ends on a line exactly when that line's run ends on it.
pub proof fn runs_meet(cord: Grid, axis: Axis, place: Int, along: Int) {
  require 0 <= place < cord.size(), 0 <= along < cord.size()

  claim ends_at(run_of(cord, axis, place), along)
    == ends_at(run_of(cord, axis.across, along), place)
}

// Whether `after` has the runs of `before`, with those of `line` and the next line exchanged.
pub spec fn is_swapped(before: Grid, after: Grid, line: Line) -> Bool {
  after.size() == before.size()
    and line.place + 1 < before.size()
    and every place in 0..before.size() {
      from = if place == line.place {
        place + 1
      } else if place == line.place + 1 {
        place - 1
      } else {
        place
      }

      run_of(after, line.axis, place) == run_of(before, line.axis, from)
    }
}

pub proof fn swap_exchanges_runs(cord: Grid, line: Line) {
  require cord.allows(:swap(line))

  claim is_swapped(cord, cord.after(:swap(line)), line)
}

// Whether `after` has the runs of `before`, with those before `cut` carried around to the end.
pub spec fn is_rolled(before: Grid, after: Grid, axis: Axis, cut: Int) -> Bool {
  size = before.size()
  after.size() == size and 0 < cut < size and every place in 0..size {
    from = if place + cut < size { place + cut } else { place + cut - size }
    run_of(after, axis, place) == run_of(before, axis, from)
  }
}

pub spec fn cut_of(cord: Grid, way: Way) -> Int {
  if way is :back { 1 } else { cord.size() - 1 }
}

pub proof fn roll_carries_runs(cord: Grid, axis: Axis, way: Way) {
  claim is_rolled(cord, cord.after(:roll(axis, way)), axis, cut_of(cord, way))
}

// Where a line's number goes when the one after `kept` is taken out.
pub spec fn closed_up(place: Int, kept: Int) -> Int {
  if place > kept { place - 1 } else { place }
}

// Where the line at `place` was before the one after `kept` was taken out.
pub spec fn opened_up(place: Int, kept: Int) -> Int {
  if place > kept { place + 1 } else { place }
}

// Whether `line` has a kink in `before`, and `after` has all the other runs, with the two lines at
// the kink's ends made into one.
pub spec fn is_unkinked(before: Grid, after: Grid, line: Line) -> Bool {
  if line.place >= before.size() or after.size() != before.size() - 1 { return false }

  kink = run_of(before, line.axis, line.place)
  kink.high == kink.low + 1 and every place in 0..after.size() {
    was = run_of(before, line.axis, opened_up(place, line.place - 1))
    run = run_of(after, line.axis, place)
    run.low == closed_up(was.low, kink.low) and run.high == closed_up(was.high, kink.low)
  }
}

pub proof fn removal_keeps_other_runs(cord: Grid, line: Line) {
  require cord.allows(:remove_kink(line))

  claim is_unkinked(cord, cord.after(:remove_kink(line)), line)
}

pub spec fn have_same_runs(a: Grid, b: Grid, axis: Axis) -> Bool {
  a.size() == b.size()
    and every place in 0..a.size() { run_of(a, axis, place) == run_of(b, axis, place) }
}

// The runs along either axis give the whole drawing.
pub proof fn runs_are_the_drawing(a: Grid, b: Grid, axis: Axis) {
  claim are_drawn_alike(a, b) == have_same_runs(a, b, axis)

  if are_drawn_alike(a, b) {
    prove every place in 0..a.size() { run_of(a, axis, place) == run_of(b, axis, place) } by {
      run = run_of(a, axis, place)
      prove turns_at(b, axis, place, run.low) and turns_at(b, axis, place, run.high)
    }
  }
}

// A cord that's traced backward comes into its first row from the column after it.
pub proof fn tracing_keeps_drawing(
  traced: Grid,
  cord: Grid,
  column: Size,
  row: Size,
  is_backward: Bool,
) {
  require is_traced_from(traced.columns, cord.columns, column, is_backward)
  require is_traced_from(traced.rows, cord.rows, row, is_backward)
  require column == if is_backward { reached(row, 1, false, cord.size()) } else { row }

  claim are_drawn_alike(traced, cord)

  prove every place in 0..cord.size() { run_of(traced, :row, place) == run_of(cord, :row, place) }

  runs_are_the_drawing(traced, cord, :row)
}

// Whether a move is allowed, and what it draws, depend only on the drawing.
pub proof fn moves_go_by_drawing(a: Grid, b: Grid, move: Move) {
  require are_drawn_alike(a, b), b.allows(move)

  claim a.allows(move) and are_drawn_alike(a.after(move), b.after(move))

  match move {
    :swap(line) => {
      runs_are_the_drawing(a, b, line.axis)
      prove run_of(a, line.axis, line.place) == run_of(b, line.axis, line.place)
      prove run_of(a, line.axis, line.place + 1) == run_of(b, line.axis, line.place + 1)
      swap_exchanges_runs(a, line)
      swap_exchanges_runs(b, line)
      runs_are_the_drawing(a.after(move), b.after(move), line.axis)
    }
    :roll(axis, way) => {
      runs_are_the_drawing(a, b, axis)
      roll_carries_runs(a, axis, way)
      roll_carries_runs(b, axis, way)
      runs_are_the_drawing(a.after(move), b.after(move), axis)
    }
    :remove_kink(line) => {
      runs_are_the_drawing(a, b, line.axis)
      removal_keeps_other_runs(a, line)
      removal_keeps_other_runs(b, line)
      runs_are_the_drawing(a.after(move), b.after(move), line.axis)
    }
  }
}

// A drawing can be traced from its top left in only one way. `Game.new` and `Game.advance` deal
// every tangle like that, so this is why a dealt tangle holds nothing that its drawing doesn't
// show, as README.md says.
pub proof fn drawing_decides_grid(a: Grid, b: Grid) {
  require are_drawn_alike(a, b), starts_at_top_left(a), starts_at_top_left(b)

  claim a == b

  prove every index in 0..a.size() { agree_at(a, b, index) } by { paths_agree(a, b, index) }
}

spec fn agree_at(a: Grid, b: Grid, index: Int) -> Bool {
  require 0 <= index < a.size(), a.size() == b.size()

  a.columns.places[index] == b.columns.places[index]
    and a.rows.places[index] == b.rows.places[index]
}

// Each line has two corners, so a cord that comes in at one can only leave by the other.
proof fn paths_agree(a: Grid, b: Grid, index: Int) {
  require are_drawn_alike(a, b), starts_at_top_left(a), starts_at_top_left(b)
  require 0 <= index < a.size()

  claim agree_at(a, b, index)

  if index == 0 {
    prove is_corner(b, a.columns.places[0], 0) and is_corner(b, a.columns.places[1], 0)
  } else {
    paths_agree(a, b, index - 1)
    prove is_corner(b, a.columns.places[index], a.rows.places[index - 1])
    prove is_corner(b, a.columns.places[index], a.rows.places[index])
  }
}
