// Proofs about grids that have the same drawing, whichever corner each is traced from.
import ./grid { Axis, Grid, Line, Move, are_drawn_alike, is_corner, starts_at_top_left, turns_at }
import ./knots/runs { removal_keeps_other_runs, roll_carries_runs, run_of, swap_exchanges_runs }
import ./knots/weights { Weights, balances, can_balance, load }
import ./order { is_traced_from, reached }

// **Dealt tangles that are drawn alike are the very same grid,** so whatever is worked out from
// one, such as its colors, tells the player no more than its drawing does.
pub proof fn drawing_decides_grid(a: Grid, b: Grid) {
  require are_drawn_alike(a, b), starts_at_top_left(a), starts_at_top_left(b)

  claim a == b

  prove every index in 0..a.size() { agree_at(a, b, index) } by { paths_agree(a, b, index) }
}

spec fn agree_at(a: Grid, b: Grid, index: Int) -> Bool {
  require 0 <= index < a.size(), a.size() == b.size()

  a.columns.places[index] == b.columns.places[index]
    and a.rows.places[index] == b.rows.places[index]
}

// Each line has two corners, so a cord that comes in at one can only leave by the other.
proof fn paths_agree(a: Grid, b: Grid, index: Int) {
  require are_drawn_alike(a, b), starts_at_top_left(a), starts_at_top_left(b)
  require 0 <= index < a.size()

  claim agree_at(a, b, index)

  if index == 0 {
    prove is_corner(b, a.columns.places[0], 0) and is_corner(b, a.columns.places[1], 0)
  } else {
    paths_agree(a, b, index - 1)
    prove is_corner(b, a.columns.places[index], a.rows.places[index - 1])
    prove is_corner(b, a.columns.places[index], a.rows.places[index])
  }
}

spec fn have_same_runs(a: Grid, b: Grid, axis: Axis) -> Bool {
  a.size() == b.size()
    and every place in 0..a.size() { run_of(a, axis, place) == run_of(b, axis, place) }
}

// The runs along either axis give the whole drawing.
proof fn runs_are_the_drawing(a: Grid, b: Grid, axis: Axis) {
  claim are_drawn_alike(a, b) == have_same_runs(a, b, axis)

  if are_drawn_alike(a, b) {
    prove every place in 0..a.size() { run_of(a, axis, place) == run_of(b, axis, place) } by {
      run = run_of(a, axis, place)
      prove turns_at(b, axis, place, run.low) and turns_at(b, axis, place, run.high)
    }
  }
}

// A cord that's traced backward comes into its first row from the column after it.
pub proof fn tracing_keeps_drawing(
  traced: Grid,
  cord: Grid,
  column: Size,
  row: Size,
  is_backward: Bool,
) {
  require is_traced_from(traced.columns, cord.columns, column, is_backward)
  require is_traced_from(traced.rows, cord.rows, row, is_backward)
  require column == if is_backward { reached(row, 1, false, cord.size()) } else { row }

  claim are_drawn_alike(traced, cord)

  prove every place in 0..cord.size() { run_of(traced, :row, place) == run_of(cord, :row, place) }

  runs_are_the_drawing(traced, cord, :row)
}

// Whether a move is allowed, and what it draws, depend only on the drawing.
pub proof fn moves_go_by_drawing(a: Grid, b: Grid, move: Move) {
  require are_drawn_alike(a, b), b.allows(move)

  claim a.allows(move) and are_drawn_alike(a.after(move), b.after(move))

  match move {
    :swap(line) => {
      runs_are_the_drawing(a, b, line.axis)
      prove run_of(a, line.axis, line.place) == run_of(b, line.axis, line.place)
      prove run_of(a, line.axis, line.place + 1) == run_of(b, line.axis, line.place + 1)
      swap_exchanges_runs(a, line)
      swap_exchanges_runs(b, line)
      runs_are_the_drawing(a.after(move), b.after(move), line.axis)
    }
    :roll(axis, way) => {
      runs_are_the_drawing(a, b, axis)
      roll_carries_runs(a, axis, way)
      roll_carries_runs(b, axis, way)
      runs_are_the_drawing(a.after(move), b.after(move), axis)
    }
    :remove_kink(line) => {
      runs_are_the_drawing(a, b, line.axis)
      removal_keeps_other_runs(a, line)
      removal_keeps_other_runs(b, line)
      runs_are_the_drawing(a.after(move), b.after(move), line.axis)
    }
  }
}

// The mark of a true knot is in the drawing too.
pub proof fn balance_goes_by_drawing(a: Grid, b: Grid) {
  require are_drawn_alike(a, b)

  claim if can_balance(b) { can_balance(a) }

  runs_are_the_drawing(a, b, :column)
  prove every weights: Weights {
    if balances(b, weights.values) { can_balance(a) }
  } by {
    prove every y in 0..=a.size() {
      load(a, weights.values, y, a.size() + 1) == load(b, weights.values, y, a.size() + 1)
    }
  }
}
