// An allowed swap keeps a cord's weights in balance.
import ../drawings { is_swapped, run_of }
import ../grid { Grid, Line, are_clear, are_nested }
import ./inside { axes_agree, inside_after_swap, is_inside }
import ./weights { balances, can_balance, is_multiple, is_trivial, load, share }

// After a swap, the strip between the two lines is the sum of two of the three old strips around
// them, less the third. This says which is taken away, counting from 0. Runs that hook each other
// would have no such strip.
spec fn odd_strip(cord: Grid, line: Line) -> Int {
  require line.place + 1 < cord.size()

  first = run_of(cord, line.axis, line.place)
  second = run_of(cord, line.axis, line.place + 1)
  if are_clear(first, second) {
    1
  } else if first.low <= second.low and second.high <= first.high {
    2
  } else {
    0
  }
}

spec fn is_fair_swap(before: Grid, after: Grid, line: Line) -> Bool {
  if not is_swapped(before, after, line) { return false }

  first = run_of(before, line.axis, line.place)
  second = run_of(before, line.axis, line.place + 1)
  are_clear(first, second) or are_nested(first, second)
}

spec fn signed(amount: Int, strip: Int, odd: Int) -> Int {
  if strip == odd { -amount } else { amount }
}

spec fn shade(cord: Grid, line: Line, offset: Int, along: Int) -> Int {
  if is_inside(cord, line.axis, line.place + offset, along) { 1 } else { 0 }
}

proof fn new_strip_is_a_sum(before: Grid, after: Grid, line: Line, along: Int) {
  require is_fair_swap(before, after, line)

  spec odd = odd_strip(before, line)
  claim shade(after, line, 1, along)
    == signed(shade(before, line, 0, along), 0, odd)
      + signed(shade(before, line, 1, along), 1, odd)
      + signed(shade(before, line, 2, along), 2, odd)
}

proof fn load_after_row_swap(
  before: Grid,
  after: Grid,
  line: Line,
  weights: [Int],
  y: Int,
  count: Int,
) {
  require is_fair_swap(before, after, line), line.axis is :row
  require 0 <= y <= before.size(), 0 <= count <= before.size() + 1

  spec odd = odd_strip(before, line)
  claim load(after, weights, y, count)
    == if y == line.place + 1 {
      signed(load(before, weights, y - 1, count), 0, odd)
        + signed(load(before, weights, y, count), 1, odd)
        + signed(load(before, weights, y + 1, count), 2, odd)
    } else {
      load(before, weights, y, count)
    }

  if count > 0 {
    x = count - 1
    load_after_row_swap(before, after, line, weights, y, x)
    axes_agree(after, :row, y, x)
    if y == line.place + 1 {
      new_strip_is_a_sum(before, after, line, x)
    } else {
      inside_after_swap(before, after, line, y, x)
    }
  }
}

// The weights that give every strip between rows its old load, once two columns are swapped.
spec fn reweighed(weights: [Int], left: Int, odd: Int) -> [Int] {
  require 0 <= left, left + 2 < weights.size

  middle = signed(weights[left + 1], 1, odd)
  weights
    .with_item_at(left, weights[left] - signed(middle, 0, odd))
    .with_item_at(left + 1, middle)
    .with_item_at(left + 2, weights[left + 2] - signed(middle, 2, odd))
}

proof fn load_after_column_swap(
  before: Grid,
  after: Grid,
  line: Line,
  weights: [Int],
  y: Int,
  count: Int,
) {
  require is_fair_swap(before, after, line), line.axis is :column
  require weights.size == before.size() + 1, 0 <= count <= weights.size
  require count <= line.place or count >= line.place + 3
  decreases count

  spec moved = reweighed(weights, line.place, odd_strip(before, line))
  claim load(after, moved, y, count) == load(before, weights, y, count)

  left = line.place
  if count == left + 3 {
    load_after_column_swap(before, after, line, weights, y, left)
    prove share(after, moved, left, y)
        + share(after, moved, left + 1, y)
        + share(after, moved, left + 2, y)
      == share(before, weights, left, y)
        + share(before, weights, left + 1, y)
        + share(before, weights, left + 2, y)
    unfold load(after, moved, y, count) 3
    unfold load(before, weights, y, count) 3
  } else if count > 0 {
    load_after_column_swap(before, after, line, weights, y, count - 1)
    inside_after_swap(before, after, line, count - 1, y)
  }
}

pub proof fn swap_keeps_balance(before: Grid, after: Grid, line: Line, weights: [Int]) {
  require is_fair_swap(before, after, line), balances(before, weights)

  claim can_balance(after)

  size = before.size()
  if line.axis is :row {
    prove every y in 0..=size { is_multiple(load(after, weights, y, size + 1)) } by {
      load_after_row_swap(before, after, line, weights, y, size + 1)
    }
  } else {
    moved = reweighed(weights, line.place, odd_strip(before, line))
    prove every y in 0..=size { is_multiple(load(after, moved, y, size + 1)) } by {
      load_after_column_swap(before, after, line, weights, y, size + 1)
    }

    prove not is_trivial(moved)
  }
}
