// What each move does to the picture. The runs along one axis give all of the cord's corners, so
// saying where they go says everything.
import ../grid { Axis, Grid, Line, Run, Way }

pub spec fn run_of(cord: Grid, axis: Axis, place: Int) -> Run {
  opaque

  require 0 <= place < cord.size()
  claim result.low < result.high < cord.size()

  cord.run(Line { axis, place })
}

pub spec fn ends_at(run: Run, along: Int) -> Bool { along == run.low or along == run.high }

// A run ends on a line exactly when that line's run ends on it.
pub proof fn runs_meet(cord: Grid, axis: Axis, place: Int, along: Int) {
  require 0 <= place < cord.size(), 0 <= along < cord.size()

  claim ends_at(run_of(cord, axis, place), along)
    == ends_at(run_of(cord, axis.across, along), place)
}

// Whether `after` has the runs of `before`, with those of `line` and the next line exchanged.
pub spec fn is_swapped(before: Grid, after: Grid, line: Line) -> Bool {
  after.size() == before.size()
    and line.place + 1 < before.size()
    and every place in 0..before.size() {
      from = if place == line.place {
        place + 1
      } else if place == line.place + 1 {
        place - 1
      } else {
        place
      }

      run_of(after, line.axis, place) == run_of(before, line.axis, from)
    }
}

pub proof fn swap_exchanges_runs(cord: Grid, line: Line) {
  require cord.allows(:swap(line))

  claim is_swapped(cord, cord.after(:swap(line)), line)
}

// Whether `after` has the runs of `before`, with those before `cut` carried around to the end.
pub spec fn is_rolled(before: Grid, after: Grid, axis: Axis, cut: Int) -> Bool {
  size = before.size()
  after.size() == size and 0 < cut < size and every place in 0..size {
    from = if place + cut < size { place + cut } else { place + cut - size }
    run_of(after, axis, place) == run_of(before, axis, from)
  }
}

pub spec fn cut_of(cord: Grid, way: Way) -> Int {
  if way is :back { 1 } else { cord.size() - 1 }
}

pub proof fn roll_carries_runs(cord: Grid, axis: Axis, way: Way) {
  claim is_rolled(cord, cord.after(:roll(axis, way)), axis, cut_of(cord, way))
}

// Where a line's number goes when the one after `kept` is taken out.
pub spec fn closed_up(place: Int, kept: Int) -> Int {
  if place > kept { place - 1 } else { place }
}

// Where the line at `place` was before the one after `kept` was taken out.
pub spec fn opened_up(place: Int, kept: Int) -> Int {
  if place > kept { place + 1 } else { place }
}

// Whether `line` has a kink in `before`, and `after` has all the other runs, with the two lines at
// the kink's ends made into one.
pub spec fn is_unkinked(before: Grid, after: Grid, line: Line) -> Bool {
  if line.place >= before.size() or after.size() != before.size() - 1 { return false }

  kink = run_of(before, line.axis, line.place)
  kink.high == kink.low + 1 and every place in 0..after.size() {
    was = run_of(before, line.axis, opened_up(place, line.place - 1))
    run = run_of(after, line.axis, place)
    run.low == closed_up(was.low, kink.low) and run.high == closed_up(was.high, kink.low)
  }
}

pub proof fn removal_keeps_other_runs(cord: Grid, line: Line) {
  require cord.allows(:remove_kink(line))

  claim is_unkinked(cord, cord.after(:remove_kink(line)), line)
}
