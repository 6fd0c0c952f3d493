import random
import ./grid { Axis, Grid, Line, Spot, Way }
import ./puzzle { Puzzle }
import ./scramble { scramble }
import ./shape { Shape }
import ./test_helpers/alexander { fingerprint }
import ./test_helpers/nearest_kink { expect_nearest }
import ./test_helpers/picture { Picture, red }
import ./test_helpers/player { Player, down, game_keys, left, right, up }
import ./test_helpers/samples { column, one_kink, row, scrambled }

test "the arrows select a row and a column, and wrap around" {
  var player = Player.new(Puzzle.new(:trefoil))
  _ = player.press(up + right)
  expect player.app.cursor == Spot { column: 3, row: 1 }
  _ = player.press(down.repeat(4) + left.repeat(4))
  expect player.app.cursor == Spot { column: 4, row: 0 } and player.app.game.round.moves.is_empty()
}

test "a line that slides takes the cursor with it, and rolls around at the edge" {
  var player = Player.new(one_kink())
  _ = player.press("wwd")
  expect player.app.game.round.moves == [:swap(row(0)), :roll(:row, :back), :swap(column(1))]
  expect player.app.cursor == Spot { column: 2, row: 2 }
  _ = player.press("sa")
  expect player.app.cursor == Spot { column: 1, row: 0 }
}

test "capitals roll the whole grid" {
  var player = Player.new(Puzzle.new(:trefoil))
  _ = player.press("WASD")
  expect player.app.game.round.moves
    == [:roll(:row, :back), :roll(:column, :back), :roll(:row, :on), :roll(:column, :on)]
}

test "space removes a kink in a selected line before any other" {
  (keys, kink) = each((up + left, column(0)), (down + right, row(2)))
  var player = Player.new(one_kink())
  expect player.press("WS" + keys).contains("4 kinks to remove")
  expect player.press(" ").contains("2×2")
  expect player.app.game.round.moves[2..] == [:remove_kink(kink)]
}

test "space finds a kink that isn't selected" {
  var player = Player.new(one_kink())
  expect player.press(up + right + " ").contains("2×2")
}

test "from anywhere, space takes a selected kink, or else the nearest" {
  var puzzle = Puzzle.new(:trefoil)
  expect puzzle.twist(:add_kink(row(0), 3, :on)) and puzzle.twist(:add_kink(column(6), 1, :back))
  cord = puzzle.tangle()
  cursor = Spot { column: each(0..7), row: each(0..7) }
  var player = Player.new(puzzle)
  _ = player.press(player.keys_to(row(cursor.row)) + player.keys_to(column(cursor.column)) + " ")
  [:remove_kink(taken)] = player.app.game.round.moves else panic("no kink was removed")
  expect cord.kinks().size > 1
  expect_nearest(cord, cursor, taken)
}

test "removing a kink above the cursor leaves the same row selected, and so does undoing that" {
  var puzzle = Puzzle.new(:trefoil)
  expect puzzle.twist(:add_kink(row(0), 3, :on))
  var player = Player.new(puzzle)
  expect player.app.cursor.row == 3
  _ = player.press(" ")
  expect player.app.game.round.moves == [:remove_kink(row(0))] and player.app.cursor.row == 2
  _ = player.press("u")
  expect player.app.cursor.row == 3
}

test "a refused swap changes nothing, and shows the strands in the way until the next key" {
  var player = Player.new(Puzzle.new(:trefoil), (80, 10))
  start = player.press("")
  blocked = player.press("w")
  expect blocked.contains("Blocked: those rows overlap")
  expect blocked.contains(each("│   ╔═══║═══╗   ·", "│   │   ╚═══║═══╗"))
  expect player.app.game.round.moves.is_empty() and player.press(up + down) == start
}

test "a refused swap of columns shows both of them, and both hooks" {
  var player = Player.new(Puzzle.new(:trefoil), (80, 10))
  expect player.press("d").contains(
    each(
      "Blocked: those columns overlap",
      "╭───────╗   ·   ·",
      "│   ╔═══║═══╗   ·",
      "│   │   ╚═══║═══╗",
      "╰───│───────╝   │",
      "·   ╰───────────╯",
    )
  )
}

test "the reason for a refusal is red too" {
  var player = Player.new(Puzzle.new(:trefoil))
  runs = player.press_key(:char('w')).runs().join([])
  expect runs.any(run => run.text.contains("Blocked") and run.style.color == red)
}

// The strands that leave an end of this line's run between the ends of the other's.
fn hooks(picture: Picture, line: Line, other: Line) -> List<Line> {
  (first, last) = picture.ends(line)
  (low, high) = picture.ends(other)
  [first, last].filter(strand => low.place < strand.place < high.place)
}

table slide_key(axis: Axis, way: Way) -> Char {
  :row    | :back => 'w'
  :row    | :on   => 's'
  :column | :back => 'a'
  :column | :on   => 'd'
}

test "a slide is refused when the drawn runs hook each other, and then just those strands are red" {
  (axis, way) = (each(Axis.all), each(Way.all))
  puzzle = scrambled(each(Shape.plain_loop, Shape.figure_eight))
  for place in 0..7 {
    var player = Player.new(puzzle)
    line = Line { axis, place }
    _ = player.press(player.keys_to(line))
    before = Picture(player.look())
    after = Picture(player.press_key(:char(slide_key(axis, way))))

    var strands = List<Line>()
    beside = if way is :back { place - 1 } else { place + 1 }
    if 0 <= beside < 7 {
      other = Line { axis, place: beside }
      (mine, theirs) = (hooks(before, line, other), hooks(before, other, line))
      if mine.size == 1 and theirs.size == 1 { strands = [line, other, mine[0], theirs[0]] }
    }

    after.expect_in_the_way(strands)
    expect player.app.game.round.moves.size == if strands.is_empty() { 1 } else { 0 }
    Picture(player.press_key(:escape)).expect_in_the_way([])
  }
}

test "kinks are green, and no other strand is" {
  puzzle = scrambled(:plain_loop)
  var player = Player.new(puzzle)
  for stage, move in reverse puzzle.moves_back {
    picture = Picture(player.look())
    var kinks = List<Line>()
    for place in 0..puzzle.stages[stage + 1].size() {
      for line in [row(place), column(place)] {
        (first, last) = picture.ends(line)
        if last.place == first.place + 1 { kinks.push(line) }
      }
    }

    picture.expect_kinks(kinks)
    _ = player.press(player.keys_for(move))
  }
}

test "space with no kink reddens the shorter selected run, and the lines between its ends" {
  var player = Player.new(scrambled(:figure_eight))
  selected: List<Line> = [row(each(0..7)), column(each(0, 3, 6))]
  _ = player.press(selected.map(line => player.keys_to(line)).join(""))
  picture = Picture(player.press_key(:char(' ')))
  shorter = selected.min_by(line => picture.ends(line).1.place - picture.ends(line).0.place)
    else panic("two lines are selected")
  (first, last) = picture.ends(shorter)
  var strands: List<Line> = [shorter]
  for place in first.place + 1..last.place { strands.push(Line { axis: first.axis, place }) }
  picture.expect_in_the_way(strands)
}

test "space with no kink shows what's between the run's ends" {
  var player = Player.new(Puzzle.new(:trefoil))
  expect player.press(" ").contains(each("no kink to remove", "═", "║"))
  expect player.app.in_the_way() == [row(2), column(3)] and player.app.game.round.moves.is_empty()
}

test "undo goes back to the start, and says when it's there" {
  var player = Player.new(one_kink())
  start = player.press("")
  expect player.press("wwdAu\x7fuu") == start
  expect player.press("u").contains("no moves to undo")
}

test "Backspace undoes a move, whichever byte the terminal sends for it" {
  var player = Player.new(one_kink())
  start = player.press("")
  expect player.press("W" + each("\x7f", "\x08")) == start
}

test "the keys can solve a dealt loop" {
  var rng = random.new(each(0..6))
  puzzle = scramble(:plain_loop, each(7, 11), edit rng)
  var player = Player.new(puzzle)
  for stage, move in reverse puzzle.moves_back {
    _ = player.press(player.keys_for(move))

    // Where two kinks share a corner, Space may take either, so compare the cords and not the
    // moves.
    cord = puzzle.stages[stage]
    expect player.app.cord().size() == cord.size()
    for place in 0..cord.size() {
      expect player.app.cord().run(row(place)) == cord.run(row(place))
    }
  }

  expect player.press("").contains("you untied it!")
}

test "undo takes back every move after any verdict, from any screen" {
  (shape, call, verdict) = each(
    (Shape.plain_loop, "", "you untied it! +120 points"),
    (Shape.plain_loop, "ky", "Wrong, it's a plain loop. -70 points"),
    (Shape.trefoil, "ky", "Right, it's a trefoil knot! +70 points"),
  )
  puzzle = scrambled(shape)
  var player = Player.new(puzzle), cords = List<Grid>()
  _ = player.press(call)
  for move in reverse puzzle.moves_back {
    cords.push(player.app.cord())
    _ = player.press(player.keys_for(move))
  }

  keys = each("", "v", "?", "k", "r") + each("u", "\x7f")
  for cord in reverse cords {
    expect player.press(keys).contains(verdict) and player.app.cord_on_show() == cord
  }

  expect player.press(keys).contains("no moves to undo")
}

test "whatever is pressed, the verdict fits the cord, and undo reaches the start" (
  is_knot: Bool,
  choices: List<u8>,
) {
  var player = Player.new(scrambled(if is_knot { :trefoil } else { :plain_loop }))
  for choice in choices.first_items(40) {
    _ = player.press_key(game_keys[choice % game_keys.size])
    if player.session.has_quit() { return }

    if player.app.mode is :playing { Picture(player.look()).expect_cord(player.app.cord()) }
    cord = player.app.cord()
    expect player.app.cursor.row < cord.size() and player.app.cursor.column < cord.size()
    expect fingerprint(cord) == fingerprint(player.app.game.round.puzzle.shape.grid())
    expect (player.app.notice is some(:refused(_))) == not player.app.in_the_way().is_empty()
  }

  _ = player.press("u".repeat(player.app.game.round.moves.size))
  expect player.app.cord() == player.app.game.round.puzzle.tangle()
}

test "a screen of any size can be drawn" (columns: u8, rows: u8) {
  var player = Player.new(scrambled(:trefoil), (Int(columns), Int(rows)))
  for keys in ["w", "a", " "] { _ = player.press(keys) }
}
