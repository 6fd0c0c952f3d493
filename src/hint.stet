// What to tell a player who's stuck. It sees only the cord, and so not the tangle's answer.
import ./dead_end { never_kinks }
import ./grid { Grid, Line, Move, Spot, smallest_size }
import ./search { shortest_way }

// The first move of a shortest way to a kink. The run in `future_kink` is the one that becomes it.
pub data Lead { move: Move, distance: Size, future_kink: Line }

pub type Hint = lead(Lead) | kink(Line) | dead_end | square | not_found

pub fn hint_for(cord: Grid) -> Hint {
  claim (result is :square) == (cord.size() == smallest_size)
  claim (result is :kink(_)) == any line: Line { cord.allows(:remove_kink(line)) }

  // **A hint's move is never refused.**
  claim if result is :kink(line) { cord.allows(:remove_kink(line)) }
  claim if result is :lead(lead) { cord.allows(lead.move) and lead.move is not :remove_kink(_) }

  // **No allowed moves lead from a dead end to a kink.**
  claim if result is :dead_end { never_kinks(cord) and cord.size() <= 16 }
  claim if result is :not_found { cord.size() > 16 }

  if cord.size() == smallest_size { return :square }
  if cord.kinks().first() is some(kink) { return :kink(kink) }
  match shortest_way(cord) {
    :way(moves) => :lead(lead_along(cord, moves))
    :dead_end => :dead_end
    :gave_up => :not_found
  }
}

// Plays the search's way through by the game's own rules, to see which run ends up as a kink.
fn lead_along(start: Grid, moves: [Move]) -> Lead {
  require not moves.is_empty()

  var stages: List<Grid> = [start]
  for done, move in moves {
    invariant done == 0 or (start.allows(moves[0]) and moves[0] is not :remove_kink(_))

    if move is :remove_kink(_) or not stages[done].allows(move) {
      panic("a way has only allowed swaps and rolls")
    }

    stages.push(stages[done].after(move))
  }

  cord = stages[moves.size]
  kink = cord.kinks().first() else panic("a way ends at a kink")
  place = start.order(kink.axis).places[cord.order(kink.axis).index_of(kink.place)]
  Lead { move: moves[0], distance: moves.size, future_kink: Line { axis: kink.axis, place } }
}

// Where the hint puts the cursor, or none if it leaves it alone.
pub fn Hint.cursor(self, cord: Grid) -> Spot? {
  match self {
    :kink(line) => spot_on(line, cord.run(line).low)
    :lead(lead) => {
      // Beside the marked run, so that both are in view and neither hides the other.
      run = cord.run(lead.future_kink)
      aside = cord.beside(lead.future_kink, if lead.future_kink.place == 0 { :on } else { :back })
      spot = spot_on(aside, (run.low + run.high) / 2)
      if lead.move is :swap(line) { spot.on(line) } else { spot }
    }
    :dead_end | :square | :not_found => none
  }
}

fn spot_on(line: Line, along: Size) -> Spot { Spot { column: along, row: along }.on(line) }
