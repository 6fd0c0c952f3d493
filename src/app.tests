import random
import ./puzzle { Puzzle }
import ./test_helpers/samples { game_with }

// An 8 by 8 trefoil, with three kinks added anywhere.
fn kinked_game(seed: u64) -> Game {
  var rng = random.new(seed), puzzle = Puzzle.new(:trefoil)
  for size in 5..8 {
    line = Line { axis: Axis.all[rng.below(2)], place: rng.below(size + 1) }
    expect puzzle.twist(:add_kink(line, rng.below(size), Way.all[rng.below(2)]))
  }

  game_with(puzzle)
}

// A strand is known by how far along the cord it is, wherever it lies on the grid.
fn strand(cord: Grid, line: Line) -> Size { cord.order(line.axis).index_of(line.place) }

test "the cursor keeps its strands as any kink is removed, and put back" (seed: u64) {
  game = kinked_game(seed)
  cord = game.round.cord()
  for cell in 0..64 {
    cursor = Spot { column: cell % 8, row: cell / 8 }
    var app = App { game, cursor }
    app.act(:remove_kink)
    [:remove_kink(kink)] = app.game.round.moves else panic("no kink was removed")
    var undone = copy app
    undone.act(:undo)

    ends = cord.run(kink)
    for axis in Axis.all {
      (was, now, back) = (cursor.line(axis), app.cursor.line(axis), undone.cursor.line(axis))
      if was == kink {
        expect now.place == min(was.place, 6)
      } else if axis != kink.axis and ends.low <= was.place <= ends.high {
        // The two strands at the kink's ends become one.
        expect now.place == ends.low and back.place == ends.low
      } else {
        skipped = if strand(cord, kink) < strand(cord, was) { 1 } else { 0 }
        expect strand(app.cord(), now) == strand(cord, was) - skipped and back == was
      }
    }
  }
}
