// Each call of `press` is a piece of input that the parser has stopped waiting after.
import ../test_helpers/player { Player }

const arrows: List<Text> = [
  "\x1b[A", "\x1b[B", "\x1b[C", "\x1b[D", "\x1bOA", "\x1bOB", "\x1bOC", "\x1bOD",
]

const other_keys: List<Text> = ["\x1b", "A", "B", "D", "w", "u", "h", "?", "ky", "v", "r", "x"]

// A key, and whether there's a long gap after each of its bytes.
type Stroke { choice: u8, gaps: [Bool; 3] }

test "wherever the gaps fall, keys do as they would at once, but a late arrow may be Esc first" (
  strokes: List<Stroke>,
) {
  var slow = Player.start(4, 7, (40, 12)), quick = Player.start(4, 7, (40, 12)), piece = ""
  keys = arrows + other_keys
  for stroke in strokes.first_items(20) {
    key = keys[stroke.choice % keys.size]
    for at in 0..key.size {
      piece.add(key[at..at + 1])
      if stroke.gaps[at] { _ = slow.press(replace(edit piece, "")) }
    }

    if arrows.has(key) and stroke.gaps[0] { _ = quick.press("\x1b") }
    _ = quick.press(key)
  }

  expect slow.press(piece) == quick.press("")
  expect slow.app.game.round == quick.app.game.round and slow.app.cursor == quick.app.cursor
}

test "on any screen, and after any other input, a slow arrow never moves the cord" {
  set_time_limit(120s)
  opening = each("", "?", "k", "r", "Wq", "h", "kyv")
  junk = each("", "\x1b", "[", "\x1b[", "\x1bO", "\x1b[1;", "\x1b]1", "\x1b[[")
  for arrow in arrows {
    for cuts in [(1, 1), (1, 2), (2, 2)] {
      var player = Player.start(1, 4)
      _ = player.press(opening)
      round = player.app.game.round
      for piece in [junk + arrow[..cuts.0], arrow[cuts.0..cuts.1], arrow[cuts.1..]] {
        _ = player.press(piece)
      }

      expect player.app.game.round == round
    }
  }
}

test "an A rolls the grid unless just Esc and [ or O come before it" {
  pieces: List<Str> = each(
    ["["],
    ["O"],
    ["\x1b", "x", "["],
    ["\x1b", "[", "x"],
    ["\x1b[", "["],
    ["\x1bO", "\x1b"],
    ["\x1b[A", "["],
    ["\x1b", "[", "\x1b[I"],
  )
  var player = Player.start(1, 4)
  for piece in pieces { _ = player.press(piece) }
  _ = player.press("A")
  expect player.app.game.round.moves == [:roll(:column, :back)]
}

test "a slow arrow is one however long the gaps, and whatever the terminal's size does meanwhile" {
  var player = Player.start(1, 4)
  for piece in ["\x1b", "[", "A"] {
    player.session.advance(24h)
    player.session.resize((0, 0))
    _ = player.look()
    player.session.resize((80, 24))
    _ = player.press(piece)
  }

  expect player.app.cursor.row == 2 and player.app.game.round.moves.is_empty()
}

test "an arrow scrolls the help or the replay if just its letter is late, and a lone Esc closes them" {
  opening = each("?", "kyv")
  var slow = Player.start(4, 7, (40, 12)), quick = Player.start(4, 7, (40, 12))
  top = slow.press(opening + "\x1b[")
  expect slow.press("B") == quick.press(opening + "\x1b[B") and slow.press("") != top

  _ = slow.press("\x1b")
  expect slow.press("[B") == quick.press("n\x1b[B") and slow.app.mode is :playing
}
