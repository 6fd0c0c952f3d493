import ./samples { column, row }

test "a twist that would pass the cord through itself is refused" {
  var puzzle = Puzzle.new(:trefoil)
  expect not puzzle.twist(:swap(row(0))) and not puzzle.twist(:add_kink(row(6), 0, :on))
  expect puzzle == Puzzle.new(:trefoil)
}

test "a puzzle keeps the way back" {
  var puzzle = Puzzle.new(:plain_loop)
  expect puzzle.twist(:add_kink(column(1), 0, :on))
  expect puzzle.twist(:roll(:row, :back))
  expect puzzle.twist(:swap(column(0)))
  expect puzzle.tangle().size() == 3
  expect puzzle.moves_back == [:remove_kink(column(1)), :roll(:row, :on), :swap(column(0))]
}
