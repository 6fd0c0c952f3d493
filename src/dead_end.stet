// Decides whether a cord is a dead end, by plainly trying every move that the player has.
import ./grid { Axis, Grid, Line, Move }

// Some play from a cord, where `moves[i]` leads from `stages[i]` to the next stage.
spec data Play { stages: List<Grid>, moves: List<Move> }

spec fn is_allowed_from(cord: Grid, play: Play) -> Bool {
  play.stages.size == play.moves.size + 1
    and play.stages[0] == cord
    and every i in 0..play.moves.size {
      play.stages[i].allows(play.moves[i])
        and play.stages[i].after(play.moves[i]) == play.stages[i + 1]
    }
}

spec fn has_no_kink(cord: Grid) -> Bool {
  every line: Line { not cord.allows(:remove_kink(line)) }
}

// Whether no allowed moves lead to a kink, however many are made.
pub spec fn never_kinks(cord: Grid) -> Bool {
  opaque

  every play: Play {
    if is_allowed_from(cord, play) {
      every stage in play.stages { has_no_kink(stage) }
    }
  }
}

// Whether this cord has no kink, and every move from it leads to one of `cords`.
spec fn stays_in(cord: Grid, cords: [Grid]) -> Bool {
  has_no_kink(cord) and every move: Move {
    if cord.allows(move) { cords.has(cord.after(move)) }
  }
}

proof fn play_stays_in(cords: [Grid], play: Play, start: Grid, count: Int) {
  require every cord in cords { stays_in(cord, cords) },
    cords.has(start),
    is_allowed_from(start, play),
    0 <= count <= play.moves.size

  claim cords.has(play.stages[count])

  if count > 0 { play_stays_in(cords, play, start, count - 1) }
}

proof fn no_way_out(cords: [Grid], start: Grid) {
  require every cord in cords { stays_in(cord, cords) }, cords.has(start)

  claim never_kinks(start)

  prove every play: Play {
    if is_allowed_from(start, play) {
      every i in 0..play.stages.size { has_no_kink(play.stages[i]) }
    }
  } by {
    prove every i in 0..play.stages.size { has_no_kink(play.stages[i]) } by {
      play_stays_in(cords, play, start, i)
    }
  }
}

// This may visit millions of cords before it finds a kink, so ask only if there seems to be none.
pub fn is_dead_end(start: Grid) -> Bool {
  claim if result { never_kinks(start) }

  var reached: List<Grid> = [start], seen = Set<Grid>(), done = 0
  seen.add(start)
  while done < reached.size {
    invariant every cord in seen { reached.has(cord) }
    invariant every i in 0..done { stays_in(reached[i], reached) }

    cord: Grid = reached[done]
    if not cord.kinks().is_empty() { return false }
    for next in one_move_from(cord) {
      if seen.add(next) { reached.push(next) }
    }

    done += 1
  }

  proof no_way_out(reached, start)
  true
}

// Where each allowed swap or roll leads.
fn one_move_from(cord: Grid) -> List<Grid> {
  claim every move: Move {
    if cord.allows(move) and move is not :remove_kink(_) { result.has(cord.after(move)) }
  }

  after_each_swap_or_roll(cord, :row) + after_each_swap_or_roll(cord, :column)
}

// The cords that one allowed swap or roll of the rows, or of the columns, leads to.
fn after_each_swap_or_roll(cord: Grid, axis: Axis) -> List<Grid> {
  var cords: List<Grid> = [cord.after(:roll(axis, :back)), cord.after(:roll(axis, :on))]
  for place in 0..cord.size() {
    invariant cords.has(cord.after(:roll(axis, :back))) and cords.has(cord.after(:roll(axis, :on)))
    invariant every line: Line {
      if line.axis == axis and line.place < place and cord.allows(:swap(line)) {
        cords.has(cord.after(:swap(line)))
      }
    }

    move: Move = :swap(Line { axis, place })
    if cord.allows(move) { cords.push(cord.after(move)) }
  }

  cords
}
