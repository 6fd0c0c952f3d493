import random
import ./game { Game, skip_ahead }
import ./grid { Axis, Grid, Line, Spot, Way }
import ./puzzle { Puzzle }
import ./scramble { scramble }
import ./shape { Shape }
import ./test_helpers/alexander { fingerprint }
import ./test_helpers/nearest_kink { expect_nearest }
import ./test_helpers/picture { Picture, red }
import ./test_helpers/player { Player, down, game_keys, left, right, up }
import ./test_helpers/samples { column, row, scrambled }

// A 3 by 3 staircase.
fn one_kink() -> Puzzle {
  var puzzle = Puzzle.new(:plain_loop)
  expect puzzle.twist(:add_kink(row(1), 0, :on))
  puzzle
}

test "the screen shows the tangle, the level and the keys" {
  var player = Player.new(Puzzle.new(:trefoil))
  expect player.press("").contains(each("5×5, 3 crossings", "Level 1   Score 0", "u undo", "╭──"))
}

test "from 40 columns up the level and the score are whole, and the title and size give way" {
  columns = each(40..=80)
  var player = Player.start(1, 1, (columns, 12))
  header = player.press("ky").lines()[0].trim().split_text("  ").list().map(part => part.trim())
  var parts: List<Text> = ["Level 1", "Score {player.app.game.score()}"]
  width = "7×7, 8 crossings  {parts.join("   ")} ".char_count()
  if columns >= width { parts.insert(0, "7×7, 8 crossings") }
  if columns >= width + 21 { parts.insert(0, "Knot or Plain Loop") }
  expect header.filter(part => not part.is_empty()).join("|") == parts.join("|")
}

test "at 40 columns a long level, score and total of hints close up to stay whole" {
  var game = Game.new(1, 4)
  skip_ahead(edit game, 1000, -10_000_000)
  var player = Player { app: App.new(game), session: ui.Session.new((40, 12)) }
  expect player.press("h").lines()[0].trim() == "Level 1000 Score -10000000 Hints -10"
}

test "the arrows select a row and a column, and wrap around" {
  var player = Player.new(Puzzle.new(:trefoil))
  _ = player.press(up + right)
  expect player.app.cursor == Spot { column: 3, row: 1 }
  _ = player.press(down.repeat(4) + left.repeat(4))
  expect player.app.cursor == Spot { column: 4, row: 0 } and player.app.game.round.moves.is_empty()
}

test "a line that slides takes the cursor with it, and rolls around at the edge" {
  var player = Player.new(one_kink())
  _ = player.press("wwd")
  expect player.app.game.round.moves == [:swap(row(0)), :roll(:row, :back), :swap(column(1))]
  expect player.app.cursor == Spot { column: 2, row: 2 }
  _ = player.press("sa")
  expect player.app.cursor == Spot { column: 1, row: 0 }
}

test "capitals roll the whole grid" {
  var player = Player.new(Puzzle.new(:trefoil))
  _ = player.press("WASD")
  expect player.app.game.round.moves
    == [:roll(:row, :back), :roll(:column, :back), :roll(:row, :on), :roll(:column, :on)]
}

test "space removes a kink in a selected line before any other" {
  (keys, kink) = each((up + left, column(0)), (down + right, row(2)))
  var player = Player.new(one_kink())
  expect player.press("WS" + keys).contains("4 kinks to remove")
  expect player.press(" ").contains("2×2")
  expect player.app.game.round.moves[2..] == [:remove_kink(kink)]
}

test "space finds a kink that isn't selected" {
  var player = Player.new(one_kink())
  expect player.press(up + right + " ").contains("2×2")
}

test "from anywhere, space takes a selected kink, or else the nearest" {
  var puzzle = Puzzle.new(:trefoil)
  expect puzzle.twist(:add_kink(row(0), 3, :on)) and puzzle.twist(:add_kink(column(6), 1, :back))
  cord = puzzle.tangle()
  cursor = Spot { column: each(0..7), row: each(0..7) }
  var player = Player.new(puzzle)
  _ = player.press(player.keys_to(row(cursor.row)) + player.keys_to(column(cursor.column)) + " ")
  [:remove_kink(taken)] = player.app.game.round.moves else panic("no kink was removed")
  expect cord.kinks().size > 1
  expect_nearest(cord, cursor, taken)
}

test "removing a kink above the cursor leaves the same row selected, and so does undoing that" {
  var puzzle = Puzzle.new(:trefoil)
  expect puzzle.twist(:add_kink(row(0), 3, :on))
  var player = Player.new(puzzle)
  expect player.app.cursor.row == 3
  _ = player.press(" ")
  expect player.app.game.round.moves == [:remove_kink(row(0))] and player.app.cursor.row == 2
  _ = player.press("u")
  expect player.app.cursor.row == 3
}

test "a refused swap changes nothing, and shows the strands in the way until the next key" {
  var player = Player.new(Puzzle.new(:trefoil), (80, 10))
  start = player.press("")
  blocked = player.press("w")
  expect blocked.contains("Blocked: those rows overlap")
  expect blocked.contains(each("│   ╔═══║═══╗   ·", "│   │   ╚═══║═══╗"))
  expect player.app.game.round.moves.is_empty() and player.press(up + down) == start
}

test "a refused swap of columns shows both of them, and both hooks" {
  var player = Player.new(Puzzle.new(:trefoil), (80, 10))
  expect player.press("d").contains(
    each(
      "Blocked: those columns overlap",
      "╭───────╗   ·   ·",
      "│   ╔═══║═══╗   ·",
      "│   │   ╚═══║═══╗",
      "╰───│───────╝   │",
      "·   ╰───────────╯",
    )
  )
}

test "the reason for a refusal is red too" {
  var player = Player.new(Puzzle.new(:trefoil))
  runs = player.press_key(:char('w')).runs().join([])
  expect runs.any(run => run.text.contains("Blocked") and run.style.color == red)
}

// The strands that leave an end of this line's run between the ends of the other's.
fn hooks(picture: Picture, line: Line, other: Line) -> List<Line> {
  (first, last) = picture.ends(line)
  (low, high) = picture.ends(other)
  [first, last].filter(strand => low.place < strand.place < high.place)
}

table slide_key(axis: Axis, way: Way) -> Char {
  :row    | :back => 'w'
  :row    | :on   => 's'
  :column | :back => 'a'
  :column | :on   => 'd'
}

test "a slide is refused when the drawn runs hook each other, and then just those strands are red" {
  (axis, way) = (each(Axis.all), each(Way.all))
  puzzle = scrambled(each(Shape.plain_loop, Shape.figure_eight))
  for place in 0..7 {
    var player = Player.new(puzzle)
    line = Line { axis, place }
    _ = player.press(player.keys_to(line))
    before = Picture(player.look())
    after = Picture(player.press_key(:char(slide_key(axis, way))))

    var strands = List<Line>()
    beside = if way is :back { place - 1 } else { place + 1 }
    if 0 <= beside < 7 {
      other = Line { axis, place: beside }
      (mine, theirs) = (hooks(before, line, other), hooks(before, other, line))
      if mine.size == 1 and theirs.size == 1 { strands = [line, other, mine[0], theirs[0]] }
    }

    after.expect_in_the_way(strands)
    expect player.app.game.round.moves.size == if strands.is_empty() { 1 } else { 0 }
    Picture(player.press_key(:escape)).expect_in_the_way([])
  }
}

test "kinks are green, and no other strand is" {
  puzzle = scrambled(:plain_loop)
  var player = Player.new(puzzle)
  for stage, move in reverse puzzle.moves_back {
    picture = Picture(player.look())
    var kinks = List<Line>()
    for place in 0..puzzle.stages[stage + 1].size() {
      for line in [row(place), column(place)] {
        (first, last) = picture.ends(line)
        if last.place == first.place + 1 { kinks.push(line) }
      }
    }

    picture.expect_kinks(kinks)
    _ = player.press(player.keys_for(move))
  }
}

test "space with no kink reddens the shorter selected run, and the lines between its ends" {
  var player = Player.new(scrambled(:figure_eight))
  selected: List<Line> = [row(each(0..7)), column(each(0, 3, 6))]
  _ = player.press(selected.map(line => player.keys_to(line)).join(""))
  picture = Picture(player.press_key(:char(' ')))
  shorter = selected.min_by(line => picture.ends(line).1.place - picture.ends(line).0.place)
    else panic("two lines are selected")
  (first, last) = picture.ends(shorter)
  var strands: List<Line> = [shorter]
  for place in first.place + 1..last.place { strands.push(Line { axis: first.axis, place }) }
  picture.expect_in_the_way(strands)
}

test "space with no kink shows what's between the run's ends" {
  var player = Player.new(Puzzle.new(:trefoil))
  expect player.press(" ").contains(each("no kink to remove", "═", "║"))
  expect player.app.in_the_way() == [row(2), column(3)] and player.app.game.round.moves.is_empty()
}

test "undo goes back to the start, and says when it's there" {
  var player = Player.new(one_kink())
  start = player.press("")
  expect player.press("wwdAu\x7fuu") == start
  expect player.press("u").contains("no moves to undo")
}

test "Backspace undoes a move, whichever byte the terminal sends for it" {
  var player = Player.new(one_kink())
  start = player.press("")
  expect player.press("W" + each("\x7f", "\x08")) == start
}

test "the square wins, and Enter deals a bigger tangle" {
  var player = Player.new(one_kink())
  expect player.press("\r").contains("Untie this one first")
  expect player.press(" ").contains("you untied it! +40 points")
  expect player.press("\r").contains(each("8×8", "Level 2   Score 40"))
  expect player.app.cursor == Spot { column: 4, row: 4 }
}

test "one space too many says that the square is as small as it gets" {
  var player = Player.new(one_kink())
  expect player.press("  ").contains("The square is as small as it gets. Press Enter for the next.")
  Picture(player.look()).expect_in_the_way([])
}

test "a call counts only when y follows k" {
  var player = Player.new(scrambled(:trefoil))
  expect player.press("k").contains("Call it a knot?")
  _ = player.press(each("n", "u", "r", up, "\r") + "y")
  expect player.app.game.round.outcome == :open
  expect player.press("ky").contains("Right, it's a trefoil knot! +70 points")
}

test "the question says what's at stake, and a right call names the knot" {
  shape = each(Shape.all.filter(any_shape => any_shape.is_knot()))
  var player = Player.new(Puzzle.new(shape))
  stake = 10 * shape.grid().size()
  expect player.press("k").contains("a wrong call costs {stake}.")
  verdict = player.press("y")
  expect verdict.contains("Right, it's a {shape.title}! +{stake} points")
  expect player.press("k") == verdict
}

test "a wrong call stands, and undo still works" {
  var player = Player.new(scrambled(:plain_loop))
  expect player.press("Wkyu").contains("Wrong, it's a plain loop. -70 points")
  expect player.app.game.round.moves.is_empty()
  expect player.press("ky\r").contains(each("7×7", "Level 1   Score -70"))
}

test "the answer can be watched only after the verdict, and ends at the shape" {
  (shape, header) =
    each((Shape.plain_loop, "2×2, 0 crossings"), (Shape.trefoil, "5×5, 3 crossings"))
  var player = Player.new(scrambled(shape))
  expect player.press("v").contains("Untie this one first")
  before = player.press("Wky")
  expect player.press("v").contains("Retracing the scramble")
  for stage in scrambled(shape).stages[1..].reversed() {
    Picture(player.look()).expect_cord(stage)
    player.session.advance(answer_pace)
    _ = player.press("")
  }

  Picture(player.look()).expect_cord(shape.grid())
  expect player.press("").contains(each("It's a {shape.title}.", header))
  expect player.press("n") == before
}

test "at 80 by 24 the replay fits up to level 14, and after that it doesn't follow the cursor" {
  var fitting = Player.start(14, 1)
  _ = fitting.press("kyv")
  Picture(fitting.look()).expect_cord(fitting.app.cord())

  var middle = Player.start(15, 1), corner = Player.start(15, 1)
  replay = middle.press("kyv")
  expect ["╭", "╮", "╰", "╯"].sum(glyph => replay.count(glyph)) < 2 * 21
  expect corner.press(corner.keys_to(row(0)) + corner.keys_to(column(0)) + "kyv") == replay
}

test "the keys can solve a dealt loop" {
  var rng = random.new(each(0..6))
  puzzle = scramble(:plain_loop, each(7, 11), edit rng)
  var player = Player.new(puzzle)
  for stage, move in reverse puzzle.moves_back {
    _ = player.press(player.keys_for(move))

    // Where two kinks share a corner, Space may take either, so compare the cords and not the
    // moves.
    cord = puzzle.stages[stage]
    expect player.app.cord().size() == cord.size()
    for place in 0..cord.size() {
      expect player.app.cord().run(row(place)) == cord.run(row(place))
    }
  }

  expect player.press("").contains("you untied it!")
}

test "undo takes back every move after any verdict, from any screen" {
  (shape, call, verdict) = each(
    (Shape.plain_loop, "", "you untied it! +120 points"),
    (Shape.plain_loop, "ky", "Wrong, it's a plain loop. -70 points"),
    (Shape.trefoil, "ky", "Right, it's a trefoil knot! +70 points"),
  )
  puzzle = scrambled(shape)
  var player = Player.new(puzzle), cords = List<Grid>()
  _ = player.press(call)
  for move in reverse puzzle.moves_back {
    cords.push(player.app.cord())
    _ = player.press(player.keys_for(move))
  }

  keys = each("", "v", "?", "k", "r") + each("u", "\x7f")
  for cord in reverse cords {
    expect player.press(keys).contains(verdict) and player.app.cord_on_show() == cord
  }

  expect player.press(keys).contains("no moves to undo")
}

test "the help fits the screen, and goes away" {
  var player = Player.new(scrambled(:trefoil))
  start = player.press("")
  expect player.press("?").contains(each("Shrink the cord", "a knot gets stuck.", "Press Esc"))
  expect player.press(each("?", "\r", "n")) == start
}

test "in a small terminal, the keys for rolling and quitting aren't split" {
  var player = Player.start(1, 1, each((60, 20), (40, 12)))
  expect player.press(each("", "ky")).contains(each("W A S D roll", "q quit"))
}

test "at every width from 40 up, each key under the board is on one line with its meaning" {
  (keys, verdict_hints) =
    each(("", "k it's a knot!"), ("ky", "v answer, enter next"), ("kyv", "esc stop, enter next"))
  arrows = if keys == "kyv" { "scroll" } else { "select" }
  hints = "arrows {arrows}, w s slide row, a d slide column, W A S D roll, u undo, "
    + "space remove kink, h hint, r restart, {verdict_hints}, ? help, q quit"
  var player = Player.start(1, 1, (each(40..=100), 12))
  lines = player.press(keys).lines().map(line => Text(line.trim()))
  first = lines.find_where(line => line.starts_with("arrows")) else panic("there are no hints")
  expect lines[first..].join(", ").replace("   ", ", ") == hints
}

test "r is listed whole, and the keys take two lines at 80 columns and four at 40" {
  (size, height) = each(((80, 24), 2), ((40, 12), 4))
  var player = Player.start(1, 10, size)
  (keys, arrows) = each(("", "arrows select"), ("ky", "arrows select"), ("kyv", "arrows scroll"))
  lines = player.press(keys).lines().last_items(height)
  expect lines.join("\n").contains(each(arrows, "r restart", "q quit"))
}

test "whatever is pressed, the verdict fits the cord, and undo reaches the start" (
  is_knot: Bool,
  choices: List<u8>,
) {
  var player = Player.new(scrambled(if is_knot { :trefoil } else { :plain_loop }))
  for choice in choices.first_items(40) {
    _ = player.press_key(game_keys[choice % game_keys.size])
    if player.session.has_quit() { return }

    if player.app.mode is :playing { Picture(player.look()).expect_cord(player.app.cord()) }
    cord = player.app.cord()
    expect player.app.cursor.row < cord.size() and player.app.cursor.column < cord.size()
    expect fingerprint(cord) == fingerprint(player.app.game.round.puzzle.shape.grid())
    expect (player.app.notice is some(:refused(_))) == not player.app.in_the_way().is_empty()
  }

  _ = player.press("u".repeat(player.app.game.round.moves.size))
  expect player.app.cord() == player.app.game.round.puzzle.tangle()
}

test "a screen of any size can be drawn" (columns: u8, rows: u8) {
  var player = Player.new(scrambled(:trefoil), (Int(columns), Int(rows)))
  for keys in ["w", "a", " "] { _ = player.press(keys) }
}
