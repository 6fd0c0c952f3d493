// What holds for any keys, and on a screen of any size.
import ../test_helpers/alexander { fingerprint }
import ../test_helpers/picture { Picture }
import ../test_helpers/player { Player, game_keys }
import ../test_helpers/samples { scrambled }

test "whatever is pressed, the verdict fits the cord, and undo reaches the start" (
  is_knot: Bool,
  choices: List<u8>,
) {
  var player = Player.new(scrambled(if is_knot { :trefoil } else { :plain_loop }))
  for choice in choices.first_items(40) {
    _ = player.press_key(game_keys[choice % game_keys.size])
    if player.session.has_quit() { return }

    if player.app.mode is :playing { Picture(player.look()).expect_cord(player.app.cord()) }
    cord = player.app.cord()
    expect player.app.cursor.row < cord.size() and player.app.cursor.column < cord.size()
    expect fingerprint(cord) == fingerprint(player.app.game.round.puzzle.shape.grid())
    expect (player.app.notice is some(:refused(_))) == not player.app.in_the_way().is_empty()
  }

  _ = player.press("u".repeat(player.app.game.round.moves.size))
  expect player.app.cord() == player.app.game.round.puzzle.tangle()
}

test "a screen of any size can be drawn" (columns: u8, rows: u8) {
  var player = Player.new(scrambled(:trefoil), (Int(columns), Int(rows)))
  for keys in ["w", "a", " "] { _ = player.press(keys) }
}
