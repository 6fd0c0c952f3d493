// What r and then y do, and what they leave alone.
import ../grid { Spot }
import ../test_helpers/player { Player, game_keys, left }

const restart_question = "Start this tangle over? Press y or n."

test "r asks first, and y brings back the opening screen, with no moves to undo" {
  var player = Player.start(1, 4)
  opening = player.look()
  before = player.press("WD" + left).lines()
  changed = player.press("r").lines().filter(line => not before.has(line))
  expect changed.map(line => line.trim()) == [restart_question]
  expect player.press_key(:char('y')).runs() == opening.runs()
  expect player.app.cursor == Spot { column: 3, row: 3 }
  expect player.press("u").contains("There are no moves to undo.")
}

test "once n has withdrawn the question, y does nothing, and u after r undoes a move" {
  var player = Player.start(1, 4)
  opening = player.press("")
  rolled = player.press("W")
  expect player.press("rn") == rolled and player.press("y") == rolled
  expect player.press("ru") == opening
}

test "after r, every key but y does just what it would have done, and so does a y after that" {
  opening = each("", "WD", "WDky")
  for key in game_keys {
    if key is :char('y') { continue }
    var asked = Player.start(1, 4), unasked = Player.start(1, 4)
    _ = asked.press(opening + "r")
    _ = unasked.press(opening)
    expect asked.press_key(key).runs() == unasked.press_key(key).runs()
    expect asked.session.has_quit() == unasked.session.has_quit()
    expect asked.press("y") == unasked.press("y")
  }
}

test "r ends the help, a replay, a notice or a question, and its own can be read whole" {
  (opening, interruption) =
    each(("", "?"), ("Wky", "v"), ("", " "), ("W", "k"), ("W", "q"), ("W", "r"))
  size = each((80, 24), (40, 12))
  var player = Player.start(1, 10, size), interrupted = Player.start(1, 10, size)
  screen = interrupted.press(opening + interruption + "r")
  expect screen.contains(restart_question) and screen == player.press(opening + "r")

  // Neither time nor a key that isn't the game's withdraws it.
  interrupted.session.advance(1h)
  expect interrupted.press("x") == screen
}

test "y answers only the later of r and k" {
  var player = Player.start(1, 4)
  opening = player.press("")
  expect player.press("Wkry") == opening and opening.contains("Score 0")
  expect player.press("Wrky").contains(each("Wrong, it's a plain loop.", "Score -70"))
  expect player.app.game.round.moves == [:roll(:row, :back)]
}

test "rows removed before starting over earn nothing, and the next tangle is the same" {
  var player = Player.start(1, 10), steady = Player.start(1, 10)
  player.shrink_unaided()
  expect player.press("").contains("5×5") and player.press("ryky").contains("+70 points")
  next = player.press("\r")
  expect next == steady.press("ky\r") and next.contains(each("8×8", "Level 2   Score 70"))
  expect player.app.game.round.puzzle.shape == :figure_eight

  // It's this tangle that starts over now, with the level and the score as they are.
  expect player.press("WDry") == next
  player.expect_q_to_ask()
}

test "after the verdict, starting over puts the cord back, but the tangle can't score again" {
  (seed, call, verdict) = each(
    (4, "", "you untied it! +120 points"),
    (4, "ky", "Wrong, it's a plain loop. -70 points"),
    (10, "ky", "Right, it's a trefoil knot! +70 points"),
  )
  var player = Player.start(1, u64(seed))
  dealt = (copy player.app.cord(), player.app.cursor)
  _ = player.press(call)
  player.shrink_unaided()
  score = player.app.game.score()
  expect player.press(each("", "v") + "ry").contains(verdict)
  expect (player.app.cord_on_show(), player.app.cursor) == dealt
  expect player.press("u").contains("There are no moves to undo.")
  player.expect_q_to_ask()

  player.shrink_unaided()
  expect player.press("ky").contains(verdict) and player.press("\r").contains("Score {score}\n")
}

test "the largest tangle starts over after a thousand moves, scrolled as it was at first" {
  set_time_limit(120s)
  var player = Player.start(100, 1)
  opening = player.look().runs()
  for _ in 0..1000 { player.app.act(:roll(:column, :on)) }
  expect player.look().runs() != opening
  _ = player.press("ry")
  expect player.look().runs() == opening
}

test "one q quits once the first tangle has been started over" {
  var player = Player.start(1, 4)
  _ = player.press("Wryq")
  expect player.session.has_quit()
}
