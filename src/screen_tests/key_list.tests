// The list of keys under the board.
import ../test_helpers/player { Player }

// Every width from 40 to 100 in the shortest terminal, and two that are taller.
const sizes: List<(Int, Int)> = List.filled_by(61, wider => (40 + wider, 12)) + [(60, 20), (80, 24)]

test "each key is on one line with its meaning, and they take two lines at 80 columns and four at 40" {
  (keys, arrows, verdict_keys) = each(
    ("", "select", "k it's a knot!"),
    ("ky", "select", "v answer, enter next"),
    ("kyv", "scroll", "esc stop, enter next"),
  )
  (columns, rows) = each(sizes)
  var player = Player.start(1, u64(each(1, 10)), (columns, rows))
  lines = player.press(keys).lines().map(line => Text(line.trim()))
  first = lines.find_where(line => line.starts_with("arrows")) else panic("no keys are listed")
  expect lines[first..].join(", ").replace("   ", ", ")
    == "arrows {arrows}, w s slide row, a d slide column, W A S D roll, u undo, "
      + "space remove kink, h hint, r restart, {verdict_keys}, ? help, q quit"
  if columns == 80 { expect lines.size - first == 2 }
  if columns == 40 { expect lines.size - first == 4 }
}
