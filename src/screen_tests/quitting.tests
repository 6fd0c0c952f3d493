// When q quits, and when it asks first.
import ../test_helpers/picture { Picture }
import ../test_helpers/player { Player, game_keys }
import ../test_helpers/samples { scrambled }

test "it takes two presses of q to quit in the middle of a tangle" {
  var player = Player.new(scrambled(:trefoil))
  expect player.press("Wquq").contains("Knot or plain loop?") and player.session.has_quit()

  player = Player.new(scrambled(:trefoil))
  expect player.press("WqWq").contains("Press q again") and not player.session.has_quit()
  _ = player.press("q")
  expect player.session.has_quit()
}

test "it takes two presses of q to give up points, even before the first move" {
  var player = Player.new(scrambled(:trefoil))
  expect player.press("ky\rq").contains("Press q again") and not player.session.has_quit()
}

test "q asks after the verdict, and a second q quits" {
  var player = Player.start(1, 10)
  expect player.press("ky").contains("Level 1   Score 70")
  player.expect_q_to_ask()
  _ = player.press("q")
  expect player.session.has_quit()
}

test "q asks at a later tangle, even if the points add up to 0" {
  var player = Player.start(1, 2)
  expect player.press("ky\rky\r").contains("Level 2   Score 0")
  player.expect_q_to_ask()
}

test "q asks in the replay, and another key withdraws the question and does its job" {
  var player = Player.start(1, 1)
  expect player.press("kyv").contains("Retracing the scramble")
  player.expect_q_to_ask()
  expect not player.press("W").contains("Press q again")
  expect player.app.game.round.moves == [:roll(:row, :back)]
  Picture(player.look()).expect_cord(player.app.cord())
  player.expect_q_to_ask()
}

test "on any screen, q asks just when there's something to lose" {
  (keys, has_something_to_lose) =
    each(("", false), ("Wu", false), ("W", true), ("ky", true), ("ky\r", true))
  var player = Player.start(1, 1, each((80, 24), (40, 12)))
  _ = player.press(keys + each("", "?", "v", "k", "r", "\r?"))
  if has_something_to_lose { player.expect_q_to_ask() }
  _ = player.press("q")
  expect player.session.has_quit()
}

test "after one q, every other key does just what it would have done" {
  opening = each("W", "Wky")
  for key in game_keys {
    if key is :char('q') { continue }
    var asked = Player.new(scrambled(:trefoil)), unasked = Player.new(scrambled(:trefoil))
    _ = asked.press(opening + "q")
    _ = unasked.press(opening)
    expect asked.press_key(key).runs() == unasked.press_key(key).runs()
    expect not asked.session.has_quit()
  }
}
