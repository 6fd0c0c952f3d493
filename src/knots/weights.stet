// A mark that only a true knot can have: weights on the strips between its columns that *balance*.
//
// They balance if, in every strip between rows, the weights of the cells inside the cord add up to
// a multiple of `modulus`, though some weight isn't such a multiple itself. This is Fox's coloring
// of a knot in another form, where a weight is the difference between two columns' colors.
import ../grid { Grid, smallest_size }
import ./inside { is_inside }

// Each known knot can be colored modulo one of these primes.
pub const modulus = 3 * 5 * 7 * 11 * 13

pub spec fn is_multiple(amount: Int) -> Bool { amount % modulus == 0 }

// What the cell in strip `x` between columns and strip `y` between rows adds to its row of cells.
pub spec fn share(cord: Grid, weights: [Int], x: Int, y: Int) -> Int {
  if 0 <= x < weights.size and is_inside(cord, :column, x, y) { weights[x] } else { 0 }
}

// The weight of the first `count` cells in strip `y` between rows.
pub spec fn load(cord: Grid, weights: [Int], y: Int, count: Int) -> Int {
  if count <= 0 {
    0
  } else {
    load(cord, weights, y, count - 1) + share(cord, weights, count - 1, y)
  }
}

pub spec fn is_level(cord: Grid, weights: [Int]) -> Bool {
  every y in 0..=cord.size() { is_multiple(load(cord, weights, y, cord.size() + 1)) }
}

// The two outer strips have no cells inside, so their weights don't count.
pub spec fn is_trivial(weights: [Int]) -> Bool {
  every x in 1..weights.size - 1 { is_multiple(weights[x]) }
}

pub spec fn balances(cord: Grid, weights: [Int]) -> Bool {
  weights.size == cord.size() + 1 and is_level(cord, weights) and not is_trivial(weights)
}

pub spec data Weights { values: List<Int> }

pub spec fn can_balance(cord: Grid) -> Bool {
  opaque
  any weights: Weights { balances(cord, weights.values) }
}

// The square has one cell inside, whose weight would have to be a multiple.
pub proof fn square_never_balances(cord: Grid) {
  claim if cord.size() == smallest_size { not can_balance(cord) }
}
