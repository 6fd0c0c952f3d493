// The proof that a knot can't be undone. Each known knot has weights that balance, no allowed move
// changes whether a cord has some, and the square has none. It holds for grids of any size.
import ../grid { Grid, Move }
import ./kinks { adding_keeps_balance, removal_keeps_balance }
import ./rolls { roll_keeps_balance }
import ./runs { cut_of, removal_keeps_other_runs, roll_carries_runs, swap_exchanges_runs }
import ./swaps { swap_keeps_balance }
import ./weights { Weights, balances, can_balance }

pub proof fn moves_keep_balance(cord: Grid, move: Move) {
  require cord.allows(move)

  claim can_balance(cord.after(move)) == can_balance(cord)

  after = cord.after(move)
  if move is :swap(line) { swap_exchanges_runs(cord, line) }
  if move is :roll(axis, way) { roll_carries_runs(cord, axis, way) }
  if move is :remove_kink(line) { removal_keeps_other_runs(cord, line) }

  prove every weights: Weights {
    if balances(cord, weights.values) { can_balance(after) }
  } by {
    if move is :swap(line) { swap_keeps_balance(cord, after, line, weights.values) }

    // A roll carries the lines before a cut around to the end.
    if move is :roll(axis, way) {
      roll_keeps_balance(cord, after, axis, cut_of(cord, way), weights.values)
    }

    if move is :remove_kink(line) { removal_keeps_balance(cord, after, line, weights.values) }
  }

  // Going back is another swap, a roll the rest of the way around, or a kink that's added.
  prove every weights: Weights {
    if balances(after, weights.values) { can_balance(cord) }
  } by {
    if move is :swap(line) { swap_keeps_balance(after, cord, line, weights.values) }
    if move is :roll(axis, way) {
      roll_keeps_balance(after, cord, axis, cord.size() - cut_of(cord, way), weights.values)
    }

    if move is :remove_kink(line) { adding_keeps_balance(cord, after, line, weights.values) }
  }
}
