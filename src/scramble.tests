import ./test_helpers/alexander { fingerprint }

fn dealt(size: TangleSize, seed: u64) -> Puzzle {
  var rng = random.new(seed)
  deal(size, edit rng)
}

test "a tangle has its size, is the knot that it's said to be, and can be undone to it" {
  size = each(7, 8, 9, 10, 16)
  puzzle = dealt(size, u64(each(0..8)))
  var cord: Grid = puzzle.tangle()
  expect cord.size() == size and fingerprint(cord) == fingerprint(puzzle.shape.grid())

  for move in reverse puzzle.moves_back {
    expect cord.allows(move)
    cord = cord.after(move)
  }

  expect cord.drawing() == puzzle.shape.grid().drawing()
}

test "loops and knots come about equally often, and look alike" {
  puzzles = List.filled_by(60, seed => dealt(10, u64(seed)))
  expect 20 <= puzzles.count(puzzle => puzzle.shape.is_knot()) <= 40
  expect Set.of(puzzles.map(puzzle => puzzle.shape)).size >= 6
  for puzzle in puzzles {
    expect 14 <= puzzle.tangle().crossing_count() <= 18 and puzzle.tangle().kinks().is_empty()
  }
}

test "a seed always deals the same puzzle" { expect dealt(9, 5) == dealt(9, 5) }

test "even the first tangles are larger than their knots" {
  size = each(7, 8, 9)
  for seed in 0..12 {
    expect dealt(size, u64(seed)).shape.grid().size() <= size - 2
  }
}

test "no count of crossings favors one answer, even on the first tangle" {
  puzzles = List.filled_by(300, seed => dealt(7, u64(seed)))
  for _, alike in puzzles.group_by(puzzle => puzzle.tangle().crossing_count()) {
    // Tosses of a fair coin stay within three standard deviations.
    lead = 2 * alike.count(puzzle => puzzle.shape.is_knot()) - alike.size
    expect lead * lead <= 9 * alike.size
  }
}
