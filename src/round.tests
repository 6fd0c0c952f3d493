import ./test_helpers/samples { row, scrambled, traced_from_corner }

fn Round.solve(edit self) {
  for move in @puzzle.moves_back.reversed() { expect @play(move) }
}

test "reaching the square wins, and only once" {
  var round = Round.new(scrambled(:plain_loop))
  round.solve()
  expect round.outcome == :untied and round.points() == 70 + 50

  while round.undo() {}
  expect round.cord() == round.puzzle.tangle()
  round.call_knot()
  round.solve()
  expect round.outcome == :untied and round.points() == 70 + 50
}

test "a right call wins, and more for a knot that was shrunk first" {
  var blind = Round.new(scrambled(:trefoil)), careful = Round.new(scrambled(:trefoil))
  careful.solve()
  expect careful.outcome == :open and careful.points() == 0
  blind.call_knot()
  careful.call_knot()
  expect blind.is_won() and blind.points() == 70
  expect careful.is_won() and careful.points() == 70 + 20
}

test "a wrong call loses, even if the loop is untied afterward" {
  var round = Round.new(scrambled(:plain_loop))
  round.call_knot()
  round.solve()
  expect round.outcome == :miscalled and not round.is_won() and round.points() == -70
}

test "a refused move leaves nothing to undo" {
  var round = Round.new(Puzzle.new(:trefoil))
  expect not round.play(:swap(row(0))) and not round.undo()
}

test "starting over leaves nothing to undo, and the rows removed before it earn nothing" {
  var round = Round.new(scrambled(:trefoil))
  round.solve()
  round.restart()
  expect round == Round.new(scrambled(:trefoil)) and not round.undo()
  round.call_knot()
  expect round.points() == 70
}

test "a hint is free for a cord that's drawn like one that was paid for" {
  var round = Round.new(scrambled(:plain_loop))
  hint = round.take_hint()
  round.stages[0] = Frozen.of(traced_from_corner(round.cord(), 3, each(false, true)))
  expect round.take_hint() == hint and round.hint_costs == 10
}

type Step = roll_down | roll_right | undo | restart | hint | follow_hint | call

test "hints cost what a plain list of the cords that were paid for says" (
  is_knot: Bool,
  steps: List<Step>,
) {
  var round = Round.new(scrambled(if is_knot { :trefoil } else { :plain_loop }))
  var paid = Set<List<Run>>(), dead_end_cost = 0, prize = 0
  for step in steps.first_items(60) {
    was_open = round.outcome is :open
    match step {
      :roll_down => expect round.play(:roll(:row, :on))
      :roll_right => expect round.play(:roll(:column, :on))
      :undo => _ = round.undo()
      :restart => round.restart()
      :call => round.call_knot()
      :hint | :follow_hint => {
        hint = round.take_hint()
        if was_open and hint is :dead_end { dead_end_cost = 70 }
        if was_open and hint is :lead(_) {
          paid.add(List.filled_by(round.cord().size(), place => round.cord().run(row(place))))
        }

        if step is :follow_hint and hint is :lead(lead) { expect round.play(lead.move) }
        if step is :follow_hint and hint is :kink(line) { expect round.play(:remove_kink(line)) }
      }
    }

    if was_open { prize = 70 + 10 * (7 - round.cord().size()) }
    costs = 10 * paid.size + dead_end_cost
    expect round.hint_costs == costs
    expect round.points() == match round.outcome {
      :open => 0
      :miscalled => -70
      :untied | :called(_) => max(prize - costs, 10)
    }
  }
}
