// How kinks are shown, and which one Space removes.
import ../grid { Line, Spot }
import ../puzzle { Puzzle }
import ../test_helpers/nearest_kink { expect_nearest }
import ../test_helpers/picture { Picture }
import ../test_helpers/player { Player, down, left, right, up }
import ../test_helpers/samples { column, one_kink, row, scrambled }

test "kinks are green, and no other strand is" {
  puzzle = scrambled(:plain_loop)
  var player = Player.new(puzzle)
  for stage, move in reverse puzzle.moves_back {
    picture = Picture(player.look())
    var kinks = List<Line>()
    for place in 0..puzzle.stages[stage + 1].size() {
      for line in [row(place), column(place)] {
        (first, last) = picture.ends(line)
        if last.place == first.place + 1 { kinks.push(line) }
      }
    }

    picture.expect_kinks(kinks)
    _ = player.press(player.keys_for(move))
  }
}

test "space removes a kink in a selected line before any other" {
  (keys, kink) = each((up + left, column(0)), (down + right, row(2)))
  var player = Player.new(one_kink())
  expect player.press("WS" + keys).contains("4 kinks to remove")
  expect player.press(" ").contains("2×2")
  expect player.app.game.round.moves[2..] == [:remove_kink(kink)]
}

test "space finds a kink that isn't selected" {
  var player = Player.new(one_kink())
  expect player.press(up + right + " ").contains("2×2")
}

test "from anywhere, space takes a selected kink, or else the nearest" {
  var puzzle = Puzzle.new(:trefoil)
  expect puzzle.twist(:add_kink(row(0), 3, :on)) and puzzle.twist(:add_kink(column(6), 1, :back))
  cord = puzzle.tangle()
  cursor = Spot { column: each(0..7), row: each(0..7) }
  var player = Player.new(puzzle)
  _ = player.press(player.keys_to(row(cursor.row)) + player.keys_to(column(cursor.column)) + " ")
  [:remove_kink(taken)] = player.app.game.round.moves else panic("no kink was removed")
  expect cord.kinks().size > 1
  expect_nearest(cord, cursor, taken)
}

test "removing a kink above the cursor leaves the same row selected, and so does undoing that" {
  var puzzle = Puzzle.new(:trefoil)
  expect puzzle.twist(:add_kink(row(0), 3, :on))
  var player = Player.new(puzzle)
  expect player.app.cursor.row == 3
  _ = player.press(" ")
  expect player.app.game.round.moves == [:remove_kink(row(0))] and player.app.cursor.row == 2
  _ = player.press("u")
  expect player.app.cursor.row == 3
}
