// The top line, with the size, the level, the score and the hints.
import ../game { Game, skip_ahead }
import ../puzzle { Puzzle }
import ../test_helpers/player { Player }

test "the screen shows the tangle, the level and the keys" {
  var player = Player.new(Puzzle.new(:trefoil))
  expect player.press("").contains(each("5×5, 3 crossings", "Level 1   Score 0", "u undo", "╭──"))
}

test "from 40 columns up the level and the score are whole, and the title and size give way" {
  columns = each(40..=80)
  var player = Player.start(1, 1, (columns, 12))
  header = player.press("ky").lines()[0].trim().split_text("  ").list().map(part => part.trim())
  var parts: List<Text> = ["Level 1", "Score {player.app.game.score()}"]
  width = "7×7, 8 crossings  {parts.join("   ")} ".char_count()
  if columns >= width { parts.insert(0, "7×7, 8 crossings") }
  if columns >= width + 21 { parts.insert(0, "Knot or Plain Loop") }
  expect header.filter(part => not part.is_empty()).join("|") == parts.join("|")
}

test "at 40 columns a long level, score and total of hints close up to stay whole" {
  var game = Game.new(1, 4)
  skip_ahead(edit game, 1000, -10_000_000)
  var player = Player.of(game, (40, 12))
  expect player.press("h").lines()[0].trim() == "Level 1000 Score -10000000 Hints -10"
}

test "from 40 columns up the header keeps the level, the score and the hints whole" {
  var player = Player.start(1, 10, (each(40..=80), 12))
  expect player.press("hky").lines()[0].trim_end().ends_with("Level 1   Score 60   Hints -10")
}
