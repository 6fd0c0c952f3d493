// Weights that balance each known knot.
import ../drawings { run_of }
import ../grid { Grid }
import ../shape { Shape }
import ./inside { is_inside, spans }
import ./weights { can_balance, is_multiple, load, modulus }

// A prime, and weights that balance modulo it. They were found by search, and the prover checks
// them. A new knot needs a row here, and its prime has to divide `modulus`.
table coloring(shape: Shape) -> (Int, [Int]) {
  :plain_loop   => (3, [])
  :trefoil      => (3, [0, 1, 2, 2, 2, 0])
  :figure_eight => (5, [0, 1, 4, 2, 2, 2, 0])
  :cinquefoil   => (5, [0, 1, 4, 4, 4, 4, 4, 0])
  :three_twist  => (7, [0, 1, 6, 3, 3, 3, 6, 0])
  :stevedore    => (3, [0, 1, 2, 1, 1, 0, 1, 2, 0])
  :miller       => (11, [0, 1, 1, 1, 1, 7, 7, 7, 0])
  :six_three    => (13, [0, 1, 12, 5, 5, 5, 10, 2, 0])
}

spec fn weights_for(shape: Shape) -> [Int] {
  (prime, weights) = coloring(shape)
  weights.map(weight => weight * (modulus / prime))
}

// Whether the column at `x` spans strip `y`, read from the shape's table.
spec fn column_spans(shape: Shape, x: Int, y: Int) -> Bool {
  index = shape.columns.find_where(column => column == x) else return false
  from = shape.rows.get(if index == 0 { shape.rows.size - 1 } else { index - 1 }) else 0
  to = shape.rows.get(index) else 0
  (from < y) != (to < y)
}

// Whether cell `x` of strip `y` is inside, and the load up to it.
spec fn scan(shape: Shape, y: Int, x: Int) -> (Bool, Int) {
  if x <= 0 { return (false, 0) }
  (was_inside, sum) = scan(shape, y, x - 1)
  is_in = was_inside != column_spans(shape, x - 1, y)
  (is_in, sum + if is_in { weights_for(shape).get(x) else 0 } else { 0 })
}

proof fn scan_gives_load(shape: Shape, cord: Grid, y: Int, x: Int) {
  require cord.columns.places == shape.columns,
    cord.rows.places == shape.rows,
    0 <= x <= cord.size()

  claim scan(shape, y, x).0 == is_inside(cord, :column, x, y)
  claim scan(shape, y, x).1 == load(cord, weights_for(shape), y, x + 1)

  if x > 0 {
    scan_gives_load(shape, cord, y, x - 1)
    prove column_spans(shape, x - 1, y) == spans(run_of(cord, :column, x - 1), y) by {
      unfold run_of(cord, :column, x - 1)
    }
  }
}

proof fn strip_is_level(shape: Shape, y: Int) {
  require shape.is_knot(), 0 <= y <= shape.columns.size

  claim is_multiple(scan(shape, y, shape.columns.size).1) by { cases shape, y }
}

pub proof fn known_knots_balance(shape: Shape) {
  require shape.is_knot()

  claim can_balance(shape.grid())

  (cord, weights) = (shape.grid(), weights_for(shape))
  prove cord.columns.places == shape.columns and cord.rows.places == shape.rows
  prove weights.size == cord.size() + 1 and not is_multiple(weights[1])
  prove every y in 0..=cord.size() { is_multiple(load(cord, weights, y, cord.size() + 1)) } by {
    scan_gives_load(shape, cord, y, cord.size())
    strip_is_level(shape, y)
  }
}
