import ./samples { row, scrambled }

fn Round.solve(edit self) {
  for move in @puzzle.moves_back.reversed() { expect @play(move) }
}

test "reaching the square wins, and only once" {
  var round = Round.new(scrambled(:plain_loop))
  round.solve()
  expect round.outcome == :untied and round.points() == 70 + 50

  while round.undo() {}
  expect round.cord() == round.puzzle.tangle()
  round.call_knot()
  round.solve()
  expect round.outcome == :untied and round.points() == 70 + 50
}

test "a right call wins, and more for a knot that was shrunk first" {
  var blind = Round.new(scrambled(:trefoil)), careful = Round.new(scrambled(:trefoil))
  careful.solve()
  expect careful.outcome == :open and careful.points() == 0
  blind.call_knot()
  careful.call_knot()
  expect blind.is_won() and blind.points() == 70
  expect careful.is_won() and careful.points() == 70 + 20
}

test "a wrong call loses, even if the loop is untied afterward" {
  var round = Round.new(scrambled(:plain_loop))
  round.call_knot()
  round.solve()
  expect round.outcome == :miscalled and not round.is_won() and round.points() == -70
}

test "a refused move leaves nothing to undo" {
  var round = Round.new(Puzzle.new(:trefoil))
  expect not round.play(:swap(row(0))) and not round.undo()
}
