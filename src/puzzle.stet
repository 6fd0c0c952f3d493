// A tangle, together with the way back to the shape that it was made from.
import ./drawings { moves_go_by_drawing }
import ./grid { Axis, Grid, Line, Move, Way, are_drawn_alike, starts_at_top_left }
import ./knots/knotted { balance_goes_by_drawing, moves_keep_balance }
import ./knots/known { known_knots_balance }
import ./knots/weights { can_balance }
import ./shape { Shape }

// `stages` begins with the shape and ends with the tangle, and `moves_back[i]` leads from stage
// `i + 1` to stage `i`.
pub type Puzzle {
  pub readonly shape: Shape,
  pub readonly stages: List<Grid>,
  pub readonly moves_back: List<Move>,
}
  // **The player's own moves lead from the tangle to its shape.** So a plain loop can be solved.
  claim @stages.size == @moves_back.size + 1 and are_drawn_alike(@stages[0], @shape.grid())
  claim every i in 0..@moves_back.size {
    @stages[i + 1].allows(@moves_back[i]) and @stages[i + 1].after(@moves_back[i]) == @stages[i]
  }

  // A knot's tangle has the mark of a true knot, which no move can take away.
  claim if @shape.is_knot() { can_balance(@stages[@moves_back.size]) }

// One step of a scramble.
pub type Twist = swap(Line) | roll(Axis, Way) | add_kink(line: Line, index: Size, side: Way)

// Returns the twisted grid and the move that restores it, or none if the twist isn't legal there.
pub fn twisted(cord: Grid, twist: Twist) -> (Grid, Move)? {
  claim if result is some((after, back)) { after.allows(back) and after.after(back) == cord }

  match twist {
    :swap(line) => if cord.allows(:swap(line)) {
      (cord.after(:swap(line)), :swap(line))
    } else {
      none
    }
    :roll(axis, :back) => (cord.after(:roll(axis, :back)), :roll(axis, :on))
    :roll(axis, :on) => (cord.after(:roll(axis, :on)), :roll(axis, :back))
    :add_kink(line, index, side) => {
      if line.place > cord.size() or index >= cord.size() { return none }
      (cord.with_kink(line, index, side), :remove_kink(line))
    }
  }
}

pub fn Puzzle.new(shape: Shape) -> Puzzle {
  proof if shape.is_knot() { known_knots_balance(shape) }
  Puzzle { shape, stages: [shape.grid()], moves_back: [] }
}

pub fn Puzzle.tangle(self) -> read Grid { @stages[@moves_back.size] }

// Tangles the cord further. Returns false, and does nothing, if the twist isn't legal.
pub fn Puzzle.twist(edit self, twist: Twist) -> Bool {
  claim @tangle().size() >= (old self).tangle().size()

  (cord, back) = twisted(@tangle(), twist) else return false
  proof moves_keep_balance(cord, back)
  @stages.push(cord)
  @moves_back.push(back)
  true
}

// The same drawings and moves, with the tangle traced from its top left. A scramble leaves the cord
// starting where its shape did, which would hint at the shape.
pub fn Puzzle.retraced(self) -> Puzzle {
  claim starts_at_top_left(result.tangle()) and are_drawn_alike(result.tangle(), @tangle())
  claim result.shape == @shape and result.moves_back == @moves_back

  var stages = copy @stages
  stages[@moves_back.size] = @tangle().retraced()
  proof balance_goes_by_drawing(stages[@moves_back.size], @tangle())
  for stage, move in reverse @moves_back {
    // Each new stage is drawn like the old one, so the same move leads on from it.
    invariant are_drawn_alike(stages[stage], @stages[stage])
    invariant every i in stage..@moves_back.size {
      stages[i + 1].allows(@moves_back[i]) and stages[i + 1].after(@moves_back[i]) == stages[i]
    }

    proof moves_go_by_drawing(stages[stage + 1], @stages[stage + 1], move)
    stages[stage] = stages[stage + 1].after(move)
  }

  Puzzle { ..self, stages }
}
