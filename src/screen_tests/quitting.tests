// When q quits, and when it asks first.
import ../game { Game }
import ../test_helpers/picture { Picture }
import ../test_helpers/player { Player, game_keys }
import ../test_helpers/samples { game_with, scrambled }

test "on any screen, q asks just when there's something to lose" {
  (keys, has_something_to_lose) = each(
    ("", false),
    ("Wu", false),
    ("Wqu", false),
    ("W", true),
    ("WqW", true),
    ("ky", true),
    ("ky\r", true),
  )
  size = each((80, 24), (40, 12))
  var player = Player.of(each(Game.new(1, 1), game_with(scrambled(:trefoil))), size)
  _ = player.press(keys + each("", "?", "v", "k", "r", "\r?"))
  if has_something_to_lose { player.expect_q_to_ask() }
  screen = player.press("q")
  expect player.session.has_quit()
  if not has_something_to_lose { expect screen.contains("Knot or plain loop?") }
}

test "q asks after the verdict, and a second q quits" {
  var player = Player.start(1, 10)
  expect player.press("ky").contains("Level 1   Score 70")
  player.expect_q_to_ask()
  _ = player.press("q")
  expect player.session.has_quit()
}

test "q asks at a later tangle, even if the points add up to 0" {
  var player = Player.start(1, 2)
  expect player.press("ky\rky\r").contains("Level 2   Score 0")
  player.expect_q_to_ask()
}

test "q asks in the replay, and another key withdraws the question and does its job" {
  var player = Player.start(1, 1)
  expect player.press("kyv").contains("Retracing the scramble")
  player.expect_q_to_ask()
  expect not player.press("W").contains("Press q again")
  expect player.app.game.round.moves == [:roll(:row, :back)]
  Picture(player.look()).expect_cord(player.app.cord())
  player.expect_q_to_ask()
}

test "after one q, every other key does just what it would have done" {
  opening = each("W", "Wky")
  for key in game_keys {
    if key is :char('q') { continue }
    var asked = Player.new(scrambled(:trefoil)), unasked = Player.new(scrambled(:trefoil))
    _ = asked.press(opening + "q")
    _ = unasked.press(opening)
    expect asked.press_key(key).runs() == unasked.press_key(key).runs()
    expect not asked.session.has_quit()
  }
}
