// The list of keys under the board.
import ../test_helpers/player { Player }

test "in a small terminal, the keys for rolling and quitting aren't split" {
  var player = Player.start(1, 1, each((60, 20), (40, 12)))
  expect player.press(each("", "ky")).contains(each("W A S D roll", "q quit"))
}

test "at every width from 40 up, each key under the board is on one line with its meaning" {
  (keys, verdict_hints) =
    each(("", "k it's a knot!"), ("ky", "v answer, enter next"), ("kyv", "esc stop, enter next"))
  arrows = if keys == "kyv" { "scroll" } else { "select" }
  hints = "arrows {arrows}, w s slide row, a d slide column, W A S D roll, u undo, "
    + "space remove kink, h hint, r restart, {verdict_hints}, ? help, q quit"
  var player = Player.start(1, 1, (each(40..=100), 12))
  lines = player.press(keys).lines().map(line => Text(line.trim()))
  first = lines.find_where(line => line.starts_with("arrows")) else panic("there are no hints")
  expect lines[first..].join(", ").replace("   ", ", ") == hints
}

test "r is listed whole, and the keys take two lines at 80 columns and four at 40" {
  (size, height) = each(((80, 24), 2), ((40, 12), 4))
  var player = Player.start(1, 10, size)
  (keys, arrows) = each(("", "arrows select"), ("ky", "arrows select"), ("kyv", "arrows scroll"))
  lines = player.press(keys).lines().last_items(height)
  expect lines.join("\n").contains(each(arrows, "r restart", "q quit"))
}
