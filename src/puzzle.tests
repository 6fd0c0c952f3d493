import ./test_helpers/samples { column, row }

// These two helpers make puzzles that break the rules, which only this file may do.

// The same tangle, with another puzzle's answer and way back. No real puzzle is like that, since
// its answer would be false, but only code that looks at the answer can tell the two apart.
pub fn with_answer_of(puzzle: Puzzle, other: Puzzle) -> Puzzle {
  var changed = copy other
  changed.stages[other.moves_back.size] = puzzle.tangle()
  changed
}

// A puzzle that starts from any cord at all, for tests that never get to its answer.
pub fn starting_from(take cord: Grid) -> Puzzle {
  var puzzle = Puzzle.new(:plain_loop)
  puzzle.stages[0] = cord
  puzzle
}

test "a twist that would pass the cord through itself is refused" {
  var puzzle = Puzzle.new(:trefoil)
  expect not puzzle.twist(:swap(row(0))) and not puzzle.twist(:add_kink(row(6), 0, :on))
  expect puzzle == Puzzle.new(:trefoil)
}

test "a puzzle keeps the way back" {
  var puzzle = Puzzle.new(:plain_loop)
  expect puzzle.twist(:add_kink(column(1), 0, :on))
  expect puzzle.twist(:roll(:row, :back))
  expect puzzle.twist(:swap(column(0)))
  expect puzzle.tangle().size() == 3
  expect puzzle.moves_back == [:remove_kink(column(1)), :roll(:row, :on), :swap(column(0))]
}
