// One puzzle as it's being played: the moves so far, the hints paid for, and the verdict.
import ./grid { Grid, Move, Run, smallest_size }
import ./hint { Hint, hint_for }
import ./knots/knotted { moves_keep_balance }
import ./knots/weights { can_balance, square_never_balances }
import ./puzzle { Puzzle }

const points_per_line = 10
const price_of_lead = 10
const smallest_win = 10

pub type Outcome =
  | open
  | untied
  | called(size_left: Size)  // rightly, with the grid shrunk to this size
  | miscalled

// `stages` begins with the tangle, and `moves[i]` leads from stage `i` to stage `i + 1`.
// The grids are frozen so that copies share them, since term_ui copies the state at every key.
pub type Round {
  pub readonly puzzle: Frozen<Puzzle>,
  pub readonly stages: List<Frozen<Grid>>,
  pub readonly moves: List<Move> = [],
  pub readonly outcome: Outcome = :open,
  pub readonly hint_costs: Size = 0,
  paid_drawings: List<List<Run>> = [],
  has_paid_for_dead_end: Bool = false,
}
  // The cord got from the tangle to where it is by allowed moves alone.
  claim @stages.size == @moves.size + 1 and @stages[0] == @puzzle.tangle()
  claim every i in 0..@moves.size {
    @stages[i].allows(@moves[i]) and @stages[i].after(@moves[i]) == @stages[i + 1]
  }

  // **No allowed moves take a knot to the square,** so a cord that was untied is a plain loop.
  claim if @puzzle.shape.is_knot() {
    every cord in @stages { can_balance(cord) and cord.size() > smallest_size }
  }

  claim if @outcome is :untied { not @puzzle.shape.is_knot() }

  // No move makes the grid bigger.
  claim every cord in @stages { cord.size() <= @stages[0].size() }
  claim if @outcome is :called(size_left) { size_left <= @stages[0].size() }

  // A call is judged by what the tangle was made from.
  claim if @outcome is :called(_) { @puzzle.shape.is_knot() }
  claim if @outcome is :miscalled { not @puzzle.shape.is_knot() }

  // **A tangle is settled only once.**
  claim every method { @puzzle == old @puzzle }
  claim every method { old @outcome is :open or @outcome == old @outcome }

  // Nothing refunds a hint, and after the verdict they're all free.
  claim every method { @hint_costs >= old @hint_costs }
  claim every method { old @outcome is :open or @hint_costs == old @hint_costs }

pub fn Round.new(take puzzle: Puzzle) -> Round {
  proof square_never_balances(puzzle.tangle())
  Round { stages: [Frozen.of(puzzle.tangle())], puzzle: Frozen.of(puzzle) }
}

pub fn Round.cord(self) -> read Grid { @stages[@moves.size] }

// Returns false if the move is refused. Moves can still be made after the verdict.
pub fn Round.play(edit self, move: Move) -> Bool {
  claim result == (old self).cord().allows(move)
  claim if result { @moves == old @moves + [move] } else { self == old self }
  claim if old @outcome is :open {
    @outcome == if result and @cord().size() == smallest_size { :untied } else { :open }
  }

  if not @cord().allows(move) { return false }
  cord = @cord().after(move)
  proof {
    moves_keep_balance(@cord(), move)
    square_never_balances(cord)
  }

  if @outcome is :open and cord.size() == smallest_size { @outcome = :untied }
  @stages.push(Frozen.of(cord))
  @moves.push(move)
  true
}

// Returns false if there's no move to take back.
pub fn Round.undo(edit self) -> Bool {
  claim result == ((old @moves).size > 0)
  claim if result { @stages == (old @stages)[..(old @moves).size] } else { self == old self }
  claim @outcome == old @outcome

  if @moves.is_empty() { return false }
  _ = @moves.pop()
  _ = @stages.pop()
  true
}

// Goes back to the tangle as it was dealt.
pub fn Round.restart(edit self) {
  claim @cord() == @puzzle.tangle() and @moves.size == 0

  // Any verdict stands, and the hints that were bought stay bought.
  claim @outcome == old @outcome and @has_same_hints_as(old self)

  @stages.truncate(1)
  @moves.clear()
}

pub spec fn Round.has_same_hints_as(self, other: Round) -> Bool {
  @hint_costs == other.hint_costs
    and @paid_drawings == other.paid_drawings
    and @has_paid_for_dead_end == other.has_paid_for_dead_end
}

pub fn Round.call_knot(edit self) {
  claim if old @outcome is :open {
    if @puzzle.shape.is_knot() { @outcome is :called(_) } else { @outcome is :miscalled }
  }

  claim @stages == old @stages

  if @outcome is not :open { return }
  @outcome = if @puzzle.shape.is_knot() { :called(@cord().size()) } else { :miscalled }
}

// Returns the hint for the cord as it stands, and charges for it.
pub fn Round.take_hint(edit self) -> Hint {
  claim result == hint_for(@cord())
  claim @stages == old @stages and @moves == old @moves and @outcome == old @outcome
  claim @points() == (old self).points()

  // A swap or a roll costs 10, once for each cord. Only the first dead end is charged for.
  claim @hint_costs - old @hint_costs == match result {
    _ if @outcome is not :open => 0
    :lead(_) if not (old @paid_drawings).has(@cord().drawing()) => 10
    :dead_end if not old @has_paid_for_dead_end => 10 * @puzzle.tangle().size()
    else => 0
  }

  hint = hint_for(@cord())
  if @outcome is not :open { return hint }

  match hint {
    :lead(_) => if not @paid_drawings.has(@cord().drawing()) {
      @paid_drawings.push(@cord().drawing())
      @hint_costs += price_of_lead
    }
    // It takes the risk out of calling, so it costs what a call puts at stake.
    :dead_end => if not @has_paid_for_dead_end {
      @has_paid_for_dead_end = true
      @hint_costs += @stake()
    }
    :kink(_) | :square | :not_found => {}
  }

  hint
}

pub fn Round.is_won(self) -> Bool { @outcome is :untied | :called(_) }

// A wrong call loses as much as a blind right one wins, so guessing doesn't pay.
pub fn Round.stake(self) -> Int { points_per_line * @puzzle.tangle().size() }

pub fn Round.points(self) -> Int {
  // A win always earns points and a wrong call always costs some. Until then, the score is still.
  claim (result > 0) == (@outcome is :untied | :called(_))
  claim (result < 0) == (@outcome is :miscalled)

  // However many hints were taken, a win is worth at least 10, and a wrong call costs no more.
  claim if @is_won() { result >= 10 }
  claim if @outcome is :miscalled { result == -10 * @puzzle.tangle().size() }

  match @outcome {
    :open => 0
    :untied => @winnings(smallest_size)
    :called(size_left) => @winnings(size_left)
    :miscalled => -@stake()
  }
}

fn Round.winnings(self, size_left: Size) -> Int {
  prize = @stake() + points_per_line * (@puzzle.tangle().size() - size_left)
  max(prize - @hint_costs, smallest_win)
}
