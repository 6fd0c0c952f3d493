// What the line under the board says while the tangle is in play.
import ../test_helpers/player { Player, up }

const opening_line = "Knot or plain loop? Shrink the cord to a square, or call it a knot."
const sliding_line = "Slide the strands until a run is just one step long."

test "the advice is the opening line until a move, and then says to slide or counts the kinks" {
  var player = Player.start(1, 4)
  expect player.status_after("") == opening_line
  expect player.status_after("W") == sliding_line
  expect player.status_after("u") == opening_line
  expect player.status_after(up + up + "s") == "1 kink to remove."
  expect player.press("").lines()[0].contains("7×7, 10 crossings")
  expect player.status_after(" ") == sliding_line
  expect player.press("").lines()[0].contains("6×6, 8 crossings")
}
