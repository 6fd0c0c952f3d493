// These tests run the real main on a fake terminal. Time is simulated, so waiting takes no time.
import sockets { FakeSignals }
import system { FakeEnv, FakeLog, FakeStdin, FakeStdout }
import unix { FakeTerminal }
import extra/tui
import ./test_helpers/player { Player, down, left, up }

with Env = FakeEnv.new(),
  Log = FakeLog.new(),
  Signals = FakeSignals.new(),
  Stdin = FakeStdin { input: [], stays_open: true },
  Stdout, Console = FakeStdout.new(),
  Terminal = FakeTerminal.new()

test "q quits, and the terminal is put back" {
  // If the q were lost, the program would rightly keep running.
  run_as_written()
  Stdin.after(1s, "W")
  Stdin.after(2s, "qq")
  expect main() == 0 and Terminal.mode is :normal
  expect Stdout.out.contains("Knot or Plain Loop") and Stdout.out.ends_with("Level 1, score 0.\n")
}

test "the score is printed on the way out" {
  run_as_written()
  Env.arguments = ["--seed", "1"]
  Stdin.after(1s, "kyqq")
  points = if Game.new(1, 1).round.puzzle.shape.is_knot() { 70 } else { -70 }
  expect main() == 0 and Stdout.out.ends_with("Level 1, score {points}.\n")
}

test "after a win, the first q asks and the second quits" {
  run_as_written()
  Env.arguments = ["--seed", "10"]
  Stdin.after(1s, "kyq")
  Stdin.after(2s, "q")
  expect main() == 0 and Stdout.out.contains("Press q again to quit.")
  expect Stdout.out.ends_with("Level 1, score 70.\n")
}

test "a level beyond 100 is printed on the way out" {
  set_time_limit(120s)
  run_as_written()
  Env.arguments = ["--level", "100", "--seed", "7"]
  Stdin.after(1s, "ky\rqq")
  expect main() == 0 and Stdout.out.ends_with("Level 101, score 1060.\n")
}

test "one q quits at any starting level, once every move is undone" {
  run_as_written()
  Env.arguments = ["--level", "5", "--seed", "1"]
  Stdin.after(1s, "Wuq")
  expect main() == 0 and Stdout.out.ends_with("Level 5, score 0.\n")
}

test "Ctrl-C isn't a success" {
  run_as_written()
  Stdin.after(1s, "\x03")
  expect main() == 130
}

test "the terminal is put back after SIGTERM" {
  run_as_written()  // If the signal were lost, the program would rightly keep running.
  Signals.after(1s, :term)
  _ = main()
  expect Terminal.mode is :normal and Signals.exit_signal == :term
}

test "it says so if there's no terminal" {
  Terminal.attached = false
  expect main() == 1 and Log.lines.any(line => line.contains("can't use the terminal"))
}

// Starts a game and quits it at once. Returns all that it wrote on the terminal.
fn opening_screen(arguments: List<Text>) -> List<u8> {
  Env.arguments = arguments
  Stdout.out = []
  Stdin.after(1s, "q")
  expect main() == 0 and Stdout.out.contains("crossings")
  Stdout.out
}

test "games without --seed differ" {
  run_as_written()
  expect Set.of(List.filled_by(5, _ => opening_screen([]))).size == 5
}

test "--seed deals the same tangle each time, and another seed deals another" {
  run_as_written()
  screen = opening_screen(["--seed", "42"])
  expect opening_screen(["--seed", "42"]) == screen and opening_screen(["--seed", "43"]) != screen
}

test "--level sets the first tangle's size" {
  run_as_written()
  expect opening_screen([]).contains("7×7")
  screen = opening_screen(["--level", "3"])
  expect screen.contains("9×9") and screen.ends_with("Level 3, score 0.\n")
}

test "a level below 1 or above 100 is refused" {
  Env.arguments = ["--level", each("0", "101")]
  expect main() == 2 and Log.lines.any(line => line.contains("--level"))
}

test "a seed is any number that fits in 64 bits" {
  run_as_written()
  expect opening_screen(["--seed", "18446744073709551615"]).contains("7×7")
}

test "any other seed is refused" {
  Env.arguments = ["--seed", each("abc", "-1", "18446744073709551616")]
  expect main() == 2 and Log.lines.any(line => line.contains("--seed"))
}

// Plays seed 4, where each piece of input comes that long after the last. Returns the last screen.
fn screen_after(pieces: [(Duration, Str)]) -> Text {
  Env.arguments = ["--seed", "4"]
  Stdout.out = []
  var time = 1s
  for (gap, piece) in pieces {
    time += gap
    Stdin.after(time, piece)
  }

  Stdin.after(time + 2s, "\x03")
  expect main() == 130
  var pane = tui.Pane.new(80, 24, 0)
  _ = pane.push(Stdout.out.cut_bytes("\x1b[?1049l").0)  // until the terminal is put back
  pane.frame(0).text()
}

test "arrows that arrive slowly only move the cursor" {
  run_as_written()
  var player = Player.start(1, 4), pieces = List<(Duration, Str)>()
  pieces += [(0s, "\x1b"), (80ms, "["), (80ms, "A")]
  expect screen_after(pieces) == player.press(up)
  expect (player.app.cursor.row, player.app.cursor.column) == (2, 3)

  pieces += [(1s, "\x1b["), (1s, "D")]
  expect screen_after(pieces) == player.press(left)

  pieces += [(1s, "\x1b"), (80ms, "OB")]
  expect screen_after(pieces) == player.press(down)
  expect (player.app.cursor.row, player.app.cursor.column) == (3, 2)

  pieces.push((1s, "u"))
  expect screen_after(pieces).contains("There are no moves to undo.")
}

test "an A still rolls the grid after Esc, and after a slow arrow" {
  run_as_written()
  var player = Player.start(1, 4)
  expect screen_after([(0s, "\x1b"), (80ms, "A")]) == player.press("A")

  player = Player.start(1, 4)
  expect screen_after([(0s, "\x1b"), (80ms, "["), (80ms, "A"), (80ms, "A")])
    == player.press(up + "A")
}

test "an arrow moves the cursor once, whether or not the parser is still waiting for its rest" {
  run_as_written()
  gaps = [0s, 10ms, 49ms, 50ms, 51ms, 1h]
  var player = Player.start(1, 4)
  expect screen_after([(0s, "\x1b"), (each(gaps), each("[", "O")), (each(gaps), "A")])
    == player.press(up)
}

test "an arrow that's only a little late doesn't close the help" {
  run_as_written()
  var player = Player.start(1, 4)
  expect screen_after([(0s, "?\x1b"), (20ms, "["), (20ms, "B")]) == player.press("?")
}
