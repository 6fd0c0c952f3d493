// Tells knots apart for the tests, by a method that shares nothing with the game's moves.
//
// The Alexander polynomial Δ of a knot stays the same however the cord is moved, and is 1 for a
// plain loop. For a grid of size n, put t^w in a matrix for each point between the lines, where the
// cord winds w times around that point. The determinant is ±t^k (1 - t)^(n - 1) Δ(t), for some k
// (Manolescu, Ozsváth and Sarkar, "A combinatorial description of knot Floer homology").
import ../grid { Grid }

const prime = 1_000_000_007
const sample = 123_456_789

fn power(base: Int, exponent: Int) -> Int {
  var product = 1, square = base.floor_mod(prime), left = exponent.floor_mod(prime - 1)
  while left > 0 {
    if left % 2 == 1 { product = product * square % prime }
    square = square * square % prime
    left /= 2
  }

  product
}

// Ignores the sign.
fn determinant(take matrix: List<List<Int>>) -> Int {
  var product = 1
  for at in 0..matrix.size {
    pivot = matrix[at..].find_where(row => row[at] != 0) else return 0
    matrix.swap(at, at + pivot)
    product = product * matrix[at][at] % prime
    inverse = power(matrix[at][at], -1)
    for below in at + 1..matrix.size {
      factor = matrix[below][at] * inverse % prime
      for x in at..matrix.size {
        matrix[below][x] = (matrix[below][x] - factor * matrix[at][x]).floor_mod(prime)
      }
    }
  }

  product
}

// The winding number of the point above and to the left of each place on the grid.
fn windings(cord: Grid) -> List<List<Int>> {
  size = cord.size()
  var turns = List.filled(size, List.filled(size, 0))
  for index, column in cord.columns.places {
    from = cord.rows.places[(index + size - 1) % size]
    to = cord.rows.places[index]
    for y in min(from, to) + 1..=max(from, to) {
      for x in column + 1..size { turns[y][x] += (to - from).sign() }
    }
  }

  turns
}

// Δ(sample)⁴, modulo a prime. Multiplying the values at t and 1/t cancels t^k, and squaring that
// cancels the sign.
pub fn fingerprint(cord: Grid) -> Int {
  turns = windings(cord)
  var product = 1
  for t in [sample, power(sample, -1)] {
    value = determinant(turns.map(row => row.map(w => power(t, w))))
    product = product * value % prime * power(1 - t, 1 - cord.size()) % prime
  }

  power(product, 2)
}

// The fingerprint of a knot whose polynomial has these coefficients, as knot tables list them.
pub fn fingerprint_of(coefficients: [Int]) -> Int {
  var value = 0
  for at, coefficient in coefficients {
    value = (value + coefficient * power(sample, at - coefficients.size / 2)).floor_mod(prime)
  }

  power(value, 4)
}
