import ./test_helpers/alexander { fingerprint, fingerprint_of }

// The coefficients of the Alexander polynomials, from Rolfsen's table of knots.
table polynomial(shape: Shape) -> [Int] {
  :plain_loop   => [1]
  :trefoil      => [1, -1, 1]
  :figure_eight => [-1, 3, -1]
  :cinquefoil   => [1, -1, 1, -1, 1]
  :three_twist  => [2, -3, 2]
  :stevedore    => [-2, 5, -2]
  :miller       => [-1, 3, -3, 3, -1]
  :six_three    => [1, -3, 5, -3, 1]
}

test "each shape has the polynomial of its name, so each knot is truly knotted" {
  shape = each(Shape.all)
  expect fingerprint(shape.grid()) == fingerprint_of(polynomial(shape))
  expect (fingerprint(shape.grid()) != 1) == shape.is_knot()
}

test "no knot has a kink left in it" { expect each(Shape.all).grid().kinks().is_empty() }

test "each shape is drawn with its fewest crossings" {
  expect Shape.all.map(shape => shape.grid().crossing_count()) == [0, 3, 4, 5, 5, 6, 6, 6]
}
