// The slow model of which kink Space removes.
import ../grid { Grid, Line, Spot }

// How many arrows it takes to reach either of a kink's corners, without wrapping around.
fn steps_to(cord: Grid, cursor: Spot, kink: Line) -> Int {
  steps = [cord.run(kink).low, cord.run(kink).high].map(place => {
    corner = cursor.on(kink).on(Line { axis: kink.axis.across, place })
    (corner.row - cursor.row).abs() + (corner.column - cursor.column).abs()
  })

  min(steps[0], steps[1])
}

// Expects `taken` to be the nearest kink in a selected line, or failing that the nearest of all.
pub fn expect_nearest(cord: Grid, cursor: Spot, taken: Line) {
  selected = cord.kinks().filter(kink => cursor.line(kink.axis) == kink)
  choices = if selected.is_empty() { cord.kinks() } else { selected }
  expect choices.has(taken)
  expect choices.all(kink => steps_to(cord, cursor, taken) <= steps_to(cord, cursor, kink))
}
