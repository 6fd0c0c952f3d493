// Removing a kink keeps a cord's weights in balance, and so does adding one.
//
// Throughout, `big` has the kink in `line`, and `small` is the same cord without it.
import ../drawings { closed_up, is_unkinked, opened_up, run_of }
import ../grid { Grid, Line }
import ./inside { axes_agree, inside_after_removal, is_inside, last_strip_is_outside }
import ./weights { balances, can_balance, is_level, is_multiple, is_trivial, load, share }

// The strip that the kink spans, which goes when the kink does.
spec fn kink_strip(big: Grid, line: Line) -> Int {
  require line.place < big.size()

  run_of(big, line.axis, line.place).high
}

// A kink in a row

// The strips above and below the kink differ in just one cell.
proof fn load_across_kink(big: Grid, small: Grid, line: Line, weights: [Int], count: Int) {
  require is_unkinked(big, small, line), line.axis is :row, 0 <= count <= big.size() + 1

  spec (x, y) = (kink_strip(big, line), line.place)
  claim load(big, weights, y + 1, count) - load(big, weights, y, count)
    == if count > x { share(big, weights, x, y + 1) - share(big, weights, x, y) } else { 0 }
  claim is_inside(big, :column, x, y) != is_inside(big, :column, x, y + 1)

  if count > 0 {
    load_across_kink(big, small, line, weights, count - 1)
    axes_agree(big, :row, y + 1, count - 1)
  }
}

proof fn load_without_row(big: Grid, small: Grid, line: Line, weights: [Int], y: Int, count: Int) {
  require is_unkinked(big, small, line), line.axis is :row, weights.size == big.size() + 1
  require 0 <= y <= small.size(), 0 <= count <= big.size()

  spec (gone, from) = (kink_strip(big, line), opened_up(y, line.place))
  claim load(small, weights.without(gone), y, count)
    == if count <= gone {
      load(big, weights, from, count)
    } else {
      load(big, weights, from, count + 1) - share(big, weights, gone, from)
    }

  if count > 0 {
    x = count - 1
    load_without_row(big, small, line, weights, y, x)
    inside_after_removal(big, small, line, y, x)
    axes_agree(small, :row, y, x)
  }
}

// The kink's strip can only have a multiple as its weight, so it makes no difference.
proof fn row_kink_has_no_weight(big: Grid, small: Grid, line: Line, weights: [Int]) {
  require is_unkinked(big, small, line), line.axis is :row, weights.size == big.size() + 1

  spec gone = kink_strip(big, line)
  claim balances(big, weights)
    == (is_multiple(weights[gone]) and balances(small, weights.without(gone)))

  size = big.size()
  rest = weights.without(gone)
  load_across_kink(big, small, line, weights, size + 1)
  if is_multiple(weights[gone]) {
    prove every y in 0..size {
      is_multiple(load(small, rest, y, size))
        == is_multiple(load(big, weights, opened_up(y, line.place), size + 1))
    } by {
      load_without_row(big, small, line, weights, y, size)
    }

    if is_level(small, rest) {
      prove every y in 0..=size { is_multiple(load(big, weights, y, size + 1)) } by {
        prove is_multiple(load(small, rest, closed_up(y, line.place), size))
      }
    }
  }
}

// A kink in a column

// The strips on either side of the column become one, which has the weight of both.
spec fn merged(weights: [Int], left: Int) -> [Int] {
  require 0 <= left < weights.size - 1

  weights.with_item_at(left, weights[left] + weights[left + 1]).without(left + 1)
}

proof fn load_without_column(
  big: Grid,
  small: Grid,
  line: Line,
  weights: [Int],
  y: Int,
  count: Int,
) {
  require is_unkinked(big, small, line), line.axis is :column, weights.size == big.size() + 1
  require 0 <= count <= big.size()

  spec from = opened_up(y, kink_strip(big, line) - 1)
  claim load(small, merged(weights, line.place), y, count)
    == load(big, weights, from, opened_up(count, line.place))

  if count > 0 {
    load_without_column(big, small, line, weights, y, count - 1)
    inside_after_removal(big, small, line, count - 1, y)
  }
}

// Only the kink's own strip asks more of the weights than the smaller cord does.
proof fn column_kink_adds_one_load(big: Grid, small: Grid, line: Line, weights: [Int]) {
  require is_unkinked(big, small, line), line.axis is :column, weights.size == big.size() + 1

  spec gone = kink_strip(big, line)
  claim is_level(big, weights)
    == (is_level(small, merged(weights, line.place))
      and is_multiple(load(big, weights, gone, weights.size)))

  size = big.size()
  rest = merged(weights, line.place)
  prove every y in 0..size {
    load(small, rest, y, size) == load(big, weights, opened_up(y, gone - 1), size + 1)
  } by {
    load_without_column(big, small, line, weights, y, size)
  }

  if is_level(small, rest) {
    prove every y in 0..=size { y == gone or is_multiple(load(big, weights, y, size + 1)) } by {
      prove is_multiple(load(small, rest, closed_up(y, gone - 1), size))
    }
  }
}

// Which of the two strips beside the kink has its cell inside the cord, and which doesn't.
spec fn sides(big: Grid, line: Line) -> (Int, Int) {
  require line.place < big.size()

  left = line.place
  if is_inside(big, :column, left, kink_strip(big, line)) {
    (left, left + 1)
  } else {
    (left + 1, left)
  }
}

// If two sets of weights differ only by multiples in all but one of a strip's inside cells, then
// their loads differ as that cell does.
proof fn load_of_one_cell(
  cord: Grid,
  weights: [Int],
  others: [Int],
  cell: Int,
  y: Int,
  count: Int,
) {
  require 0 <= cell
  require every x in 0..count {
    x == cell or is_multiple(share(cord, weights, x, y) - share(cord, others, x, y))
  }

  claim is_multiple(
    load(cord, weights, y, count)
      - load(cord, others, y, count)
      - if count > cell { share(cord, weights, cell, y) - share(cord, others, cell, y) } else { 0 }
  )

  if count > 0 { load_of_one_cell(cord, weights, others, cell, y, count - 1) }
}

proof fn no_weights_no_load(cord: Grid, y: Int, count: Int) { claim load(cord, [], y, count) == 0 }

proof fn merging_loses_nothing(big: Grid, small: Grid, line: Line, weights: [Int]) {
  require is_unkinked(big, small, line), line.axis is :column, weights.size == big.size() + 1
  require is_level(big, weights), is_trivial(merged(weights, line.place))

  claim is_trivial(weights)

  (size, y) = (big.size(), kink_strip(big, line))
  (inner, outer) = sides(big, line)

  last_strip_is_outside(big, :column, y)
  load_of_one_cell(big, weights, [], inner, y, size + 1)
  no_weights_no_load(big, y, size + 1)
  prove is_multiple(weights[inner])
}

// Shares one strip's weight between the two sides of a new kink, and gives `amount` to `inner`.
spec fn split(weights: [Int], left: Int, inner: Int, amount: Int) -> [Int] {
  require 0 <= left < weights.size

  rest = weights[left] - amount
  weights[..left]
    + (if inner == left { [amount, rest] } else { [rest, amount] })
    + weights[left + 1..]
}

proof fn column_kink_can_be_added(big: Grid, small: Grid, line: Line, weights: [Int]) {
  require is_unkinked(big, small, line), line.axis is :column, balances(small, weights)

  claim can_balance(big)

  (size, y) = (big.size(), kink_strip(big, line))
  (inner, outer) = sides(big, line)
  prove is_inside(big, :column, inner, y) and not is_inside(big, :column, outer, y)

  // The cell inside the kink's strip takes whatever weight levels that strip.
  draft = split(weights, line.place, inner, 0)
  fitted = split(weights, line.place, inner, -load(big, draft, y, size + 1))
  prove every x in 0..=size {
    x == inner or share(big, fitted, x, y) == share(big, draft, x, y)
  }

  load_of_one_cell(big, fitted, draft, inner, y, size + 1)

  // Removing the kink gives back the old weights, so the other strips are level too.
  prove merged(fitted, line.place) == weights
  column_kink_adds_one_load(big, small, line, fitted)
}

// Either kind

pub proof fn removal_keeps_balance(big: Grid, small: Grid, line: Line, weights: [Int]) {
  require is_unkinked(big, small, line), balances(big, weights)

  claim can_balance(small)

  if line.axis is :row {
    row_kink_has_no_weight(big, small, line, weights)
  } else {
    rest = merged(weights, line.place)
    column_kink_adds_one_load(big, small, line, weights)
    if is_trivial(rest) { merging_loses_nothing(big, small, line, weights) }
  }
}

pub proof fn adding_keeps_balance(big: Grid, small: Grid, line: Line, weights: [Int]) {
  require is_unkinked(big, small, line), balances(small, weights)

  claim can_balance(big)

  if line.axis is :row {
    gone = kink_strip(big, line)
    padded = weights[..gone] + [0] + weights[gone..]
    row_kink_has_no_weight(big, small, line, padded)
  } else {
    column_kink_can_be_added(big, small, line, weights)
  }
}
