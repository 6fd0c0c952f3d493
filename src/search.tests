import random
import ./shape { Shape }
import ./test_helpers/samples {
  any_grid, grid_of, large_dead_end, row, scrambled, torus_knot, wandered,
}
import ./test_helpers/slow_search { distance_to_kink }

// Expects allowed moves that end at a kink, and the rest of the same moves from each cord on the
// way.
fn expect_way(start: Grid, moves: [Move]) {
  var cord = copy start
  for done, move in moves {
    expect cord.allows(move)
    cord = cord.after(move)
    expect shortest_way(cord) == :way(moves[done + 1..])
  }

  expect not cord.kinks().is_empty()
}

fn expect_shortest(cord: Grid) {
  finding = shortest_way(cord)
  if distance_to_kink(cord) is some(distance) {
    :way(moves) = finding else panic("a kink is {distance} moves away")
    expect moves.size == distance
    expect_way(cord, moves)
  } else {
    expect finding == :dead_end
  }
}

test "a cord with a kink needs no moves" {
  expect shortest_way(grid_of([0, 1, 2], [0, 1, 2])) == :way([])
}

test "a run from edge to edge is one roll from being a kink" {
  // Every other run of this torus knot is at least three steps long, so no swap makes a kink.
  cord = torus_knot(11, 5).with_kink(row(3), 0, :on).after(:roll(:column, :back))
  expect cord.kinks().is_empty() and cord.run(row(3)).length() == 11
  expect shortest_way(cord) == :way([:roll(:column, :back)])
}

test "each knot's smallest grid is a dead end" {
  expect shortest_way(each(Shape.all.filter(shape => shape.is_knot())).grid()) == :dead_end
}

test "on any small grid the way is a shortest one, and there's none only at a dead end" (
  seed: u64,
) {
  for size in 3..=9 {
    var cord = any_grid(size, seed)
    while cord.size() > smallest_size {
      expect_shortest(cord)
      cord = cord.after(:remove_kink(cord.kinks().first() else break))
    }
  }
}

type DealtSize = Size where 7 <= it <= 10

test "the way is a shortest one after bad play too" (size: DealtSize, shape: Shape, seed: u64) {
  set_time_limit(120s)
  expect_shortest(wandered(scrambled(shape, size, seed).tangle(), 40, seed))
}

// Any cord, made harder by exchanging lines at random, whether or not that's an allowed move.
fn hardened(size: Size, seed: u64) -> Grid {
  var rng = random.new(seed), cord = any_grid(8, seed), length = 0
  for _ in 8..size { cord = cord.with_kink(row(0), 0, :on) }
  for _ in 0..150 {
    var orders = [copy cord.columns.places, copy cord.rows.places]
    orders[rng.below(2)].swap(rng.below(size), rng.below(size))
    next = grid_of(orders[0], orders[1])
    var search = Search { strands: Strands.new(next), max_steps: none }
    for next_length in 0..=5 {
      if not search.finds_kink(next_length, List.filled(2 * size, false), 0) { continue }
      if next_length >= length { (cord, length) = (next, next_length) }
      break
    }
  }

  cord
}

test "the way is a shortest one on any grid where the kinks are well hidden" (seed: u64) {
  expect_shortest(hardened(8 + Size(seed % 3), seed))
}

// These came from a search for the hardest 16 by 16 positions of a loop and of the game's knots.
// Their distances were found by trying every move, which visits millions of cords.
test "the way is a shortest one even where it's very long" {
  set_time_limit(120s)
  (distance, columns, rows) = each(
    (
      9,
      [14, 1, 10, 15, 11, 2, 9, 4, 0, 13, 6, 12, 8, 5, 7, 3],
      [4, 12, 6, 10, 7, 13, 0, 8, 1, 9, 2, 14, 5, 15, 3, 11],
    ),
    (
      11,
      [15, 12, 5, 7, 13, 3, 11, 2, 9, 0, 8, 1, 6, 14, 4, 10],
      [0, 9, 1, 5, 11, 3, 14, 7, 4, 12, 6, 2, 15, 13, 8, 10],
    ),
    (
      12,
      [7, 5, 12, 0, 9, 1, 4, 14, 6, 10, 8, 11, 2, 15, 3, 13],
      [11, 0, 6, 1, 8, 15, 5, 10, 13, 2, 12, 4, 9, 7, 3, 14],
    ),
    (
      13,
      [12, 4, 9, 1, 10, 7, 13, 3, 8, 0, 11, 6, 2, 14, 5, 15],
      [8, 3, 7, 12, 0, 10, 4, 14, 1, 9, 13, 15, 6, 2, 5, 11],
    ),
    (
      15,
      [12, 14, 11, 3, 0, 6, 13, 5, 8, 10, 15, 7, 2, 4, 1, 9],
      [12, 4, 7, 14, 8, 13, 11, 15, 3, 6, 0, 9, 2, 10, 1, 5],
    ),
  )
  cord = grid_of(columns.map(place => Size(place)), rows.map(place => Size(place)))
  :way(moves) = shortest_way(cord) else panic("there's a way")
  expect moves.size == distance
  expect_way(cord, moves)
}

test "only beyond 16 by 16 does the search give up" {
  size = each(16, 17)
  cord = scrambled(:plain_loop, size).tangle()
  expect shortest_way(cord) is :way(_)
  expect (shortest_way(cord, max_steps: 0) is :gave_up) == (size == 17)
}

test "beyond 16 by 16, even a true dead end isn't called one" {
  expect distance_to_kink(large_dead_end()) is none
  expect shortest_way(large_dead_end(), max_steps: 100_000) == :gave_up
}
