// Selecting, sliding, rolling and undoing.
import ../grid { Grid, Spot }
import ../puzzle { Puzzle }
import ../shape { Shape }
import ../test_helpers/player { Player, down, left, right, up }
import ../test_helpers/samples { column, one_kink, row, scrambled }

test "the arrows select a row and a column, and wrap around" {
  var player = Player.new(Puzzle.new(:trefoil))
  _ = player.press(up + right)
  expect player.app.cursor == Spot { column: 3, row: 1 }
  _ = player.press(down.repeat(4) + left.repeat(4))
  expect player.app.cursor == Spot { column: 4, row: 0 } and player.app.game.round.moves.is_empty()
}

test "a line that slides takes the cursor with it, and rolls around at the edge" {
  var player = Player.new(one_kink())
  _ = player.press("wwd")
  expect player.app.game.round.moves == [:swap(row(0)), :roll(:row, :back), :swap(column(1))]
  expect player.app.cursor == Spot { column: 2, row: 2 }
  _ = player.press("sa")
  expect player.app.cursor == Spot { column: 1, row: 0 }
}

test "capitals roll the whole grid" {
  var player = Player.new(Puzzle.new(:trefoil))
  _ = player.press("WASD")
  expect player.app.game.round.moves
    == [:roll(:row, :back), :roll(:column, :back), :roll(:row, :on), :roll(:column, :on)]
}

test "the keys can solve a dealt loop" {
  puzzle = scrambled(:plain_loop, each(7, 11), u64(each(0..6)))
  var player = Player.new(puzzle)
  for stage, move in reverse puzzle.moves_back {
    _ = player.press(player.keys_for(move))

    // Where two kinks share a corner, Space may take either, so compare the cords and not the
    // moves.
    cord = puzzle.stages[stage]
    expect player.app.cord().size() == cord.size()
    for place in 0..cord.size() {
      expect player.app.cord().run(row(place)) == cord.run(row(place))
    }
  }

  expect player.press("").contains("you untied it!")
}

test "undo goes back to the start, and says when it's there" {
  var player = Player.new(one_kink())
  start = player.press("")
  expect player.press("wwdAu\x7fuu") == start
  expect player.press("u").contains("no moves to undo")
}

test "Backspace undoes a move, whichever byte the terminal sends for it" {
  var player = Player.new(one_kink())
  start = player.press("")
  expect player.press("W" + each("\x7f", "\x08")) == start
}

test "undo takes back every move after any verdict, from any screen" {
  (shape, call, verdict) = each(
    (Shape.plain_loop, "", "you untied it! +120 points"),
    (Shape.plain_loop, "ky", "Wrong, it's a plain loop. -70 points"),
    (Shape.trefoil, "ky", "Right, it's a trefoil knot! +70 points"),
  )
  puzzle = scrambled(shape)
  var player = Player.new(puzzle), cords = List<Grid>()
  _ = player.press(call)
  for move in reverse puzzle.moves_back {
    cords.push(player.app.cord())
    _ = player.press(player.keys_for(move))
  }

  keys = each("", "v", "?", "k", "r") + each("u", "\x7f")
  for cord in reverse cords {
    expect player.press(keys).contains(verdict) and player.app.cord_on_show() == cord
  }

  expect player.press(keys).contains("no moves to undo")
}
