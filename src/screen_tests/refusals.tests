// A refused move changes nothing, and shows the strands in the way.
import ../grid { Axis, Line, Way }
import ../puzzle { Puzzle }
import ../shape { Shape }
import ../test_helpers/picture { Picture, red }
import ../test_helpers/player { Player, down, up }
import ../test_helpers/samples { column, row, scrambled }

test "a refused swap changes nothing, and shows the strands in the way until the next key" {
  var player = Player.new(Puzzle.new(:trefoil), (80, 10))
  start = player.press("")
  blocked = player.press("w")
  expect blocked.contains("Blocked: those rows overlap")
  expect blocked.contains(each("│   ╔═══║═══╗   ·", "│   │   ╚═══║═══╗"))
  expect player.app.game.round.moves.is_empty() and player.press(up + down) == start
}

test "a refused swap of columns shows both of them, and both hooks" {
  var player = Player.new(Puzzle.new(:trefoil), (80, 10))
  expect player.press("d").contains(
    each(
      "Blocked: those columns overlap",
      "╭───────╗   ·   ·",
      "│   ╔═══║═══╗   ·",
      "│   │   ╚═══║═══╗",
      "╰───│───────╝   │",
      "·   ╰───────────╯",
    )
  )
}

test "the reason for a refusal is red too" {
  var player = Player.new(Puzzle.new(:trefoil))
  runs = player.press_key(:char('w')).runs().join([])
  expect runs.any(run => run.text.contains("Blocked") and run.style.color == red)
}

// The strands that leave an end of this line's run between the ends of the other's.
fn hooks(picture: Picture, line: Line, other: Line) -> List<Line> {
  (first, last) = picture.ends(line)
  (low, high) = picture.ends(other)
  [first, last].filter(strand => low.place < strand.place < high.place)
}

table slide_key(axis: Axis, way: Way) -> Char {
  :row    | :back => 'w'
  :row    | :on   => 's'
  :column | :back => 'a'
  :column | :on   => 'd'
}

test "a slide is refused when the drawn runs hook each other, and then just those strands are red" {
  (axis, way) = (each(Axis.all), each(Way.all))
  puzzle = scrambled(each(Shape.plain_loop, Shape.figure_eight))
  for place in 0..7 {
    var player = Player.new(puzzle)
    line = Line { axis, place }
    _ = player.press(player.keys_to(line))
    before = Picture(player.look())
    after = Picture(player.press_key(:char(slide_key(axis, way))))

    var strands = List<Line>()
    beside = if way is :back { place - 1 } else { place + 1 }
    if 0 <= beside < 7 {
      other = Line { axis, place: beside }
      (mine, theirs) = (hooks(before, line, other), hooks(before, other, line))
      if mine.size == 1 and theirs.size == 1 { strands = [line, other, mine[0], theirs[0]] }
    }

    after.expect_in_the_way(strands)
    expect player.app.game.round.moves.size == if strands.is_empty() { 1 } else { 0 }
    Picture(player.press_key(:escape)).expect_in_the_way([])
  }
}

test "space with no kink reddens the shorter selected run, and the lines between its ends" {
  var player = Player.new(scrambled(:figure_eight))
  selected: List<Line> = [row(each(0..7)), column(each(0, 3, 6))]
  _ = player.press(selected.map(line => player.keys_to(line)).join(""))
  picture = Picture(player.press_key(:char(' ')))
  shorter = selected.min_by(line => picture.ends(line).1.place - picture.ends(line).0.place)
    else panic("two lines are selected")
  (first, last) = picture.ends(shorter)
  var strands: List<Line> = [shorter]
  for place in first.place + 1..last.place { strands.push(Line { axis: first.axis, place }) }
  picture.expect_in_the_way(strands)
}

test "space with no kink shows what's between the run's ends" {
  var player = Player.new(Puzzle.new(:trefoil))
  expect player.press(" ").contains(each("no kink to remove", "═", "║"))
  expect player.app.in_the_way() == [row(2), column(3)] and player.app.game.round.moves.is_empty()
}
