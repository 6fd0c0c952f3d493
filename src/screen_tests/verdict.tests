// Untying the cord, calling it a knot, and going on to the next tangle.
import ../grid { Spot }
import ../puzzle { Puzzle }
import ../shape { Shape }
import ../test_helpers/picture { Picture }
import ../test_helpers/player { Player, up }
import ../test_helpers/samples { one_kink, scrambled }

test "the square wins, and Enter deals a bigger tangle" {
  var player = Player.new(one_kink())
  expect player.press("\r").contains("Untie this one first")
  expect player.press(" ").contains("you untied it! +40 points")
  expect player.press("\r").contains(each("8×8", "Level 2   Score 40"))
  expect player.app.cursor == Spot { column: 4, row: 4 }
}

test "one space too many says that the square is as small as it gets" {
  var player = Player.new(one_kink())
  expect player.press("  ").contains("The square is as small as it gets. Press Enter for the next.")
  Picture(player.look()).expect_in_the_way([])
}

test "a call counts only when y follows k" {
  var player = Player.new(scrambled(:trefoil))
  expect player.press("k").contains("Call it a knot?")
  _ = player.press(each("n", "u", "r", up, "\r") + "y")
  expect player.app.game.round.outcome == :open
  expect player.press("ky").contains("Right, it's a trefoil knot! +70 points")
}

test "a key that isn't the game's leaves the question up, and Esc withdraws it" {
  var player = Player.start(1, 4)
  opening = player.look().runs()
  question = "Call it a knot? It's final, and a wrong call costs 70. Press y or n."
  expect player.status_after("k") == question and player.status_after("x") == question
  expect player.press_key(:escape).runs() == opening
  expect player.press_key(:char('y')).runs() == opening
}

test "the question says what's at stake, and a right call names the knot" {
  shape = each(Shape.all.filter(any_shape => any_shape.is_knot()))
  var player = Player.new(Puzzle.new(shape))
  stake = 10 * shape.grid().size()
  expect player.press("k").contains("a wrong call costs {stake}.")
  verdict = player.press("y")
  expect verdict.contains("Right, it's a {shape.title}! +{stake} points")
  expect player.press("k") == verdict
}

test "a wrong call stands, and undo still works" {
  var player = Player.new(scrambled(:plain_loop))
  expect player.press("Wkyu").contains("Wrong, it's a plain loop. -70 points")
  expect player.app.game.round.moves.is_empty()
  expect player.press("ky\r").contains(each("7×7", "Level 1   Score -70"))
}

test "play goes on beyond level 100" {
  set_time_limit(120s)
  var player = Player.start(100, 7)
  expect player.status_after("ky")
    == "Right, it's a stevedore knot! +1060 points. Press Enter for the next."
  header = player.press("\r").lines()[0]
  expect header.contains("107×107") and header.contains("Level 101")
}
