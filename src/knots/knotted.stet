// The proof that a knot can't be undone. Each known knot has weights that balance, no allowed move
// changes whether a cord has some, and the square has none. It holds for grids of any size.
import ../drawings {
  cut_of, removal_keeps_other_runs, roll_carries_runs, runs_are_the_drawing, swap_exchanges_runs,
}
import ../grid { Grid, Move, are_drawn_alike }
import ./kinks { adding_keeps_balance, removal_keeps_balance }
import ./rolls { roll_keeps_balance }
import ./swaps { swap_keeps_balance }
import ./weights { Weights, balances, can_balance, load }

pub proof fn moves_keep_balance(cord: Grid, move: Move) {
  require cord.allows(move)

  claim can_balance(cord.after(move)) == can_balance(cord)

  after = cord.after(move)
  if move is :swap(line) { swap_exchanges_runs(cord, line) }
  if move is :roll(axis, way) { roll_carries_runs(cord, axis, way) }
  if move is :remove_kink(line) { removal_keeps_other_runs(cord, line) }

  prove every weights: Weights {
    if balances(cord, weights.values) { can_balance(after) }
  } by {
    if move is :swap(line) { swap_keeps_balance(cord, after, line, weights.values) }

    // A roll carries the lines before a cut around to the end.
    if move is :roll(axis, way) {
      roll_keeps_balance(cord, after, axis, cut_of(cord, way), weights.values)
    }

    if move is :remove_kink(line) { removal_keeps_balance(cord, after, line, weights.values) }
  }

  // Going back is another swap, a roll the rest of the way around, or a kink that's added.
  prove every weights: Weights {
    if balances(after, weights.values) { can_balance(cord) }
  } by {
    if move is :swap(line) { swap_keeps_balance(after, cord, line, weights.values) }
    if move is :roll(axis, way) {
      roll_keeps_balance(after, cord, axis, cord.size() - cut_of(cord, way), weights.values)
    }

    if move is :remove_kink(line) { adding_keeps_balance(cord, after, line, weights.values) }
  }
}

// The mark of a true knot is in the drawing too.
pub proof fn balance_goes_by_drawing(a: Grid, b: Grid) {
  require are_drawn_alike(a, b)

  claim if can_balance(b) { can_balance(a) }

  runs_are_the_drawing(a, b, :column)
  prove every weights: Weights {
    if balances(b, weights.values) { can_balance(a) }
  } by {
    prove every y in 0..=a.size() {
      load(a, weights.values, y, a.size() + 1) == load(b, weights.values, y, a.size() + 1)
    }
  }
}
