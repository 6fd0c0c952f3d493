// Which cells between the lines are inside the cord, and what each move does to them.
//
// A *strip* is the room between two neighboring lines. Strip 0 comes before the first line, and
// strip `size` after the last. A cell is where a strip between rows meets one between columns.
import ../drawings { is_rolled, is_swapped, is_unkinked, opened_up, run_of, runs_meet }
import ../grid { Axis, Grid, Line, Run }

// Whether the run goes across this strip.
pub spec fn spans(run: Run, strip: Int) -> Bool { run.low < strip <= run.high }

// Whether the cord is crossed an odd number of times on the way to a cell from the edge. The cell
// is in `strip` between the lines of `axis`, and in `along` between the lines across them.
pub spec fn is_inside(cord: Grid, axis: Axis, strip: Int, along: Int) -> Bool {
  if strip <= 0 or strip > cord.size() { return false }
  is_inside(cord, axis, strip - 1, along) != spans(run_of(cord, axis, strip - 1), along)
}

// A step along a strip goes in or out exactly when it crosses a run.
proof fn step_along(cord: Grid, axis: Axis, strip: Int, along: Int) {
  require 0 <= strip <= cord.size(), 0 <= along < cord.size()

  claim (is_inside(cord, axis, strip, along) != is_inside(cord, axis, strip, along + 1))
    == spans(run_of(cord, axis.across, along), strip)

  if strip > 0 {
    step_along(cord, axis, strip - 1, along)
    runs_meet(cord, axis, strip - 1, along)
  }
}

// Counting from the top gives the same answer as counting from the left.
pub proof fn axes_agree(cord: Grid, axis: Axis, strip: Int, along: Int) {
  require 0 <= strip <= cord.size(), 0 <= along <= cord.size()

  claim is_inside(cord, axis, strip, along) == is_inside(cord, axis.across, along, strip)

  if along > 0 {
    axes_agree(cord, axis, strip, along - 1)
    step_along(cord, axis, strip, along - 1)
  }
}

pub proof fn last_strip_is_outside(cord: Grid, axis: Axis, along: Int) {
  require 0 <= along <= cord.size()

  claim not is_inside(cord, axis, cord.size(), along)

  axes_agree(cord, axis, cord.size(), along)
}

// A swap changes only the strip between the two lines.
pub proof fn inside_after_swap(before: Grid, after: Grid, line: Line, strip: Int, along: Int) {
  require is_swapped(before, after, line), 0 <= strip <= before.size()

  claim is_inside(after, line.axis, strip, along)
    == if strip == line.place + 1 {
      is_inside(before, line.axis, line.place, along)
        != spans(run_of(before, line.axis, strip), along)
    } else {
      is_inside(before, line.axis, strip, along)
    }

  if strip > 0 { inside_after_swap(before, after, line, strip - 1, along) }
}

// Where the strip was before the lines up to `cut` were carried around to the end.
pub spec fn unrolled(strip: Int, cut: Int, size: Int) -> Int {
  if strip + cut <= size { strip + cut } else { strip + cut - size }
}

// The cut becomes the edge, so wherever it was inside, inside and outside change places.
pub proof fn inside_after_roll(
  before: Grid,
  after: Grid,
  axis: Axis,
  cut: Int,
  strip: Int,
  along: Int,
) {
  require is_rolled(before, after, axis, cut),
    0 <= strip <= before.size(),
    0 <= along <= before.size()

  claim is_inside(after, axis, strip, along)
    == (is_inside(before, axis, unrolled(strip, cut, before.size()), along)
      != is_inside(before, axis, cut, along))

  last_strip_is_outside(before, axis, along)
  if strip > 0 {
    inside_after_roll(before, after, axis, cut, strip - 1, along)
  }
}

// The strip that the kink spans is gone, and the strips on either side of it become one.
pub proof fn inside_after_removal(before: Grid, after: Grid, line: Line, strip: Int, along: Int) {
  require is_unkinked(before, after, line), 0 <= strip <= after.size()

  spec kink = run_of(before, line.axis, line.place)
  claim is_inside(after, line.axis, strip, along)
    == is_inside(before, line.axis, opened_up(strip, line.place), opened_up(along, kink.low))

  if strip > 0 { inside_after_removal(before, after, line, strip - 1, along) }
}
