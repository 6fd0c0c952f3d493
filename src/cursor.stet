// The cursor's geometry: which kink it's nearest to, and how it stays on its strands as they move.
import ./grid { Grid, Line, Move, Spot }

// The kink that's nearest to the cursor. If there's none, the shorter of the two selected runs.
pub fn likeliest_kink(cord: Grid, cursor: Spot) -> Line {
  claim every line: Line {
    if cord.allows(:remove_kink(line)) { cord.allows(:remove_kink(result)) }
  }

  kinks = cord.kinks()
  if kinks.min_by(kink => rank_of_kink(cord, cursor, kink)) is some(nearest) { return nearest }

  (row, column) = (cursor.line(:row), cursor.line(:column))
  if cord.run(column).length() < cord.run(row).length() { column } else { row }
}

// The lowest is chosen. A kink in a selected line comes before any other, and then the one that has
// a corner the fewest steps away.
fn rank_of_kink(cord: Grid, cursor: Spot, kink: Line) -> (Bool, Int) {
  aside = (kink.place - cursor.line(kink.axis).place).abs()
  (run, place) = (cord.run(kink), cursor.line(kink.axis.across).place)
  along = min((run.low - place).abs(), (run.high - place).abs())
  (aside > 0, aside + along)
}

// Where the cursor goes to stay on its two strands, when `move` is made or taken back.
pub fn on_same_strands(cursor: Spot, move: Move, before: Grid, after: Grid) -> Spot {
  Spot {
    column: place_of_strand(cursor.line(:column), move, before, after),
    row: place_of_strand(cursor.line(:row), move, before, after),
  }
}

// Where the strand in `line` lies afterward.
fn place_of_strand(line: Line, move: Move, before: Grid, after: Grid) -> Size {
  :remove_kink(kink) =
    move else return after.order(line.axis).places[before.order(line.axis).index_of(line.place)]

  // Two lines come or go: the kink's own, and the one at its high end, which joins its neighbor.
  growth = after.size() - before.size()
  if growth < 0 and line == kink { return min(line.place, after.size() - 1) }
  ends = if growth < 0 { before.run(kink) } else { after.run(kink) }
  gap = if line.axis == kink.axis { kink.place } else { ends.high }
  if line.place >= gap { line.place + growth } else { line.place }
}
