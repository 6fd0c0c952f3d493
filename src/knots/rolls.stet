// A roll keeps a cord's weights in balance.
import ../drawings { is_rolled }
import ../grid { Axis, Grid }
import ./inside { axes_agree, inside_after_roll, is_inside, last_strip_is_outside, unrolled }
import ./weights { balances, can_balance, is_multiple, is_trivial, load }

// A roll of the rows turns some strips between columns inside out, so their weights change sign.
spec fn flipped(cord: Grid, weights: [Int], cut: Int) -> [Int] {
  range_list(0, weights.size)
    .map(x => if is_inside(cord, :column, x, cut) { -weights[x] } else { weights[x] })
}

proof fn load_after_row_roll(
  before: Grid,
  after: Grid,
  cut: Int,
  weights: [Int],
  y: Int,
  count: Int,
) {
  require is_rolled(before, after, :row, cut), weights.size == before.size() + 1
  require 0 <= y <= before.size(), 0 <= count <= weights.size

  spec from = unrolled(y, cut, before.size())
  claim load(after, flipped(before, weights, cut), y, count)
    == load(before, weights, from, count) - load(before, weights, cut, count)

  if count > 0 {
    x = count - 1
    load_after_row_roll(before, after, cut, weights, y, x)
    inside_after_roll(before, after, :row, cut, y, x)
    axes_agree(after, :row, y, x)
  }
}

// The weight of the inner strips that come before strip `count`.
spec fn total(weights: [Int], count: Int) -> Int {
  if count <= 1 or count > weights.size {
    0
  } else {
    total(weights, count - 1) + weights[count - 1]
  }
}

// In a roll of the columns, each strip takes its weight along. The old edge comes inside, and gets
// the weight that brings the total to 0.
spec fn carried(weights: [Int], cut: Int) -> [Int] {
  require 0 < cut < weights.size - 1

  size = weights.size - 1
  range_list(0, size + 1)
    .map(x => if x + cut == size { -total(weights, size) } else { weights[unrolled(x, cut, size)] })
}

// The same as `load`, once a roll has turned strip `y` inside out, if it does.
spec fn turned_load(cord: Grid, weights: [Int], cut: Int, y: Int, count: Int) -> Int {
  held = load(cord, weights, y, count)
  if is_inside(cord, :column, cut, y) { total(weights, count) - held } else { held }
}

proof fn load_after_column_roll(
  before: Grid,
  after: Grid,
  cut: Int,
  weights: [Int],
  y: Int,
  count: Int,
) {
  require is_rolled(before, after, :column, cut), weights.size == before.size() + 1
  require 0 <= y <= before.size(), 1 <= count <= weights.size

  spec size = before.size()
  spec start = turned_load(before, weights, cut, y, cut + 1)
  spec whole = load(before, weights, y, size)
  claim load(after, carried(weights, cut), y, count)
    == if count + cut <= size {
      turned_load(before, weights, cut, y, count + cut) - start
    } else {
      wrapped = if is_inside(before, :column, cut, y) { -whole } else { whole }
      wrapped - start + turned_load(before, weights, cut, y, count + cut - size)
    }

  last_strip_is_outside(before, :column, y)
  prove load(before, weights, y, 1) == 0
  if count > 1 {
    load_after_column_roll(before, after, cut, weights, y, count - 1)
    inside_after_roll(before, after, :column, cut, count - 1, y)
  }
}

proof fn total_of_multiples(weights: [Int], other: Int, count: Int) {
  require 0 < other < weights.size - 1, count < weights.size
  require every x in 1..weights.size - 1 { x == other or is_multiple(weights[x]) }

  claim is_multiple(total(weights, count) - if count > other { weights[other] } else { 0 })

  if count > 1 { total_of_multiples(weights, other, count - 1) }
}

proof fn carrying_loses_nothing(weights: [Int], cut: Int) {
  require 0 < cut < weights.size - 1, is_trivial(carried(weights, cut))

  claim is_trivial(weights)

  size = weights.size - 1
  moved = carried(weights, cut)
  prove every x in 1..size { x == cut or is_multiple(weights[x]) } by {
    if x != cut { prove weights[x] == moved[unrolled(x, size - cut, size)] }
  }

  total_of_multiples(weights, cut, size)
  prove moved[size - cut] == -total(weights, size)
}

pub proof fn roll_keeps_balance(before: Grid, after: Grid, axis: Axis, cut: Int, weights: [Int]) {
  require is_rolled(before, after, axis, cut), balances(before, weights)

  claim can_balance(after)

  size = before.size()
  if axis is :row {
    moved = flipped(before, weights, cut)
    prove every y in 0..=size { is_multiple(load(after, moved, y, size + 1)) } by {
      load_after_row_roll(before, after, cut, weights, y, size + 1)
    }
  } else {
    moved = carried(weights, cut)
    prove every y in 0..=size { is_multiple(load(after, moved, y, size + 1)) } by {
      load_after_column_roll(before, after, cut, weights, y, size + 1)
      last_strip_is_outside(before, :column, y)
    }

    if is_trivial(moved) { carrying_loses_nothing(weights, cut) }
  }
}
