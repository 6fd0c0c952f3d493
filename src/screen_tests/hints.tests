// These press h, and read the hint off the screen as a player would.
import ../grid { Grid, Move }
import ../hint { Lead, hint_for }
import ../puzzle { starting_from }
import ../test_helpers/picture { Picture }
import ../test_helpers/player { Player, down, left, named_key, right, words_of }
import ../test_helpers/samples { column, grid_of, large_dead_end, row, scrambled, wandered }

fn press_named_key(edit player: Player) -> Text {
  player.press(named_key(player.press("")) else panic("no key is named"))
}

// Presses h and the key that it names, until it names none. Each key has to do as it was said to.
fn follow_hints(edit player: Player) -> Text {
  loop {
    before = player.app.game.round.moves
    screen = words_of(player.press("h"))
    expect player.app.game.round.moves == before
    key = named_key(screen) else return screen
    cursor = player.app.cursor
    (meaning, move) = match key {
      "s" => ("slide this row down", Move.swap(cursor.line(:row)))
      "d" => ("slide this column right", Move.swap(cursor.line(:column)))
      "W" => ("roll the grid up", Move.roll(:row, :back))
      "S" => ("roll the grid down", Move.roll(:row, :on))
      "A" => ("roll the grid left", Move.roll(:column, :back))
      "D" => ("roll the grid right", Move.roll(:column, :on))
      else => ("remove this kink", Move.remove_kink(player.app.cord().kinks()[0]))
    }

    expect screen.contains("to {meaning}.")
    if move is :remove_kink(line) { expect cursor.line(line.axis) == line }
    _ = player.press(key)
    expect player.app.game.round.moves == before + [move]
  }
}

test "a hint names a key and selects its line, makes no move, and ignores the cursor" {
  var player = Player.start(1, 4)
  hint = player.press("h")
  expect hint.contains("Hint: press s to slide this row down. A kink is 1 move away.")
  expect player.app.cursor.row == 1 and hint.contains("Score 0   Hints -10\n")
  expect player.press("u").contains(each("There are no moves to undo.", "Hints -10\n"))
  expect player.press(each(left, down + down + right) + "h") == hint
}

test "after a hint's key, the next says to press space, and undo brings the first one back" {
  var player = Player.start(1, 4)
  first = player.press("h")
  expect not press_named_key(edit player).contains("Hint:")
  expect player.press("h").contains(each("Hint: press space to remove this kink.", "Hints -10\n"))
  expect player.press("uh") == first
}

test "each hint on a longer way is one move nearer" {
  var player = Player.start(3, 12)
  expect player.press("h")
    .contains("Hint: press d to slide this column right. A kink is 2 moves away.")
  _ = press_named_key(edit player)
  expect player.press("h").contains(each("A kink is 1 move away.", "Hints -20\n"))
  _ = press_named_key(edit player)
  expect player.app.game.round.moves == [:swap(column(4)), :swap(row(4))]
}

test "the keys that hints name take a dealt loop to the square, and a knot to a dead end" {
  var player = Player.start(each(1, 4, 10), u64(each(7..=12)), each((80, 24), (40, 12)))
  if player.app.game.round.puzzle.shape.is_knot() {
    expect follow_hints(edit player).contains("Dead end: no kink can be reached from here.")
    expect player.press("\r").contains("Untie this one first")
  } else {
    expect follow_hints(edit player).contains("The square is as small as it gets.")
    expect player.app.game.round.outcome == :untied
  }
}

// The same cord with its rows as columns.
fn transposed(cord: Grid) -> Grid {
  grid_of(cord.rows.places, cord.columns.places[1..] + cord.columns.places[..1])
}

// Every cord that rolls lead to from this one.
fn rolls_of(start: Grid) -> List<Grid> {
  var cords = List<Grid>(), cord = copy start
  for at in 0..start.size() * start.size() {
    cord = cord.after(:roll(if at % start.size() == 0 { :row } else { :column }, :on))
    cords.push(cord)
  }

  cords
}

test "a hint names each of the rolls, where that's the shortest way" {
  var keys = Set<Text>()
  for seed in 0..200 {
    if keys.size == 4 { break }
    start = wandered(scrambled(:plain_loop, 10, u64(seed)).tangle(), 200, 1)
    for cord in rolls_of(start) + rolls_of(transposed(start)) {
      if hint_for(cord) is not :lead(Lead { move: :roll(_, _), .. }) { continue }
      var player = Player.new(starting_from(cord))
      if keys.add(named_key(player.press("h")) else panic("no key is named")) {
        expect follow_hints(edit player).contains("The square is as small as it gets.")
      }
    }
  }

  expect keys == Set.of(["W", "S", "A", "D"])
}

test "a large grid where the search gives up gets no hint, for free, and keeps its cursor" {
  set_time_limit(120s)
  var player = Player.new(starting_from(large_dead_end()))
  cursor = player.app.cursor
  expect player.press("h").contains("No hint found.") and player.app.cursor == cursor
  expect not player.press("").contains("Hints")
}

test "h ends the help, a replay or a question, and then gives its hint" {
  (opening, interruption) = each(("W", "?"), ("W", "k"), ("W", "q"), ("Wky", "v"))
  var player = Player.start(1, 4), interrupted = Player.start(1, 4)
  expect interrupted.press(opening + interruption + "h") == player.press(opening + "h")
  expect interrupted.press("y") == player.press("y")
}

test "a hint stays until the next key, however long that takes" {
  var player = Player.start(1, 4)
  hint = player.press("h")
  player.session.advance(1h)
  expect player.press("") == hint and not player.press(each("n", left, "k")).contains("Hint:")
}

test "the run that will become the kink is marked, until the next key" {
  var player = Player.start(1, 4)
  Picture(player.press_key(:char('h'))).expect_marked(column(6))
  picture = Picture(player.press_key(:char('s')))
  picture.expect_marked(none)
  picture.expect_kinks([column(6)])
  Picture(player.press_key(:char('h'))).expect_marked(none)
}

test "each hint for a move marks its own run, which is neither green nor red" {
  var player = Player.start(each(2, 5), u64(each(1..=3)))
  while player.app.cord().size() > 4 {
    picture = Picture(player.press_key(:char('h')))
    picture.expect_cord(player.app.cord())
    picture.expect_in_the_way([])
    picture.expect_kinks(player.app.cord().kinks())
    hint = hint_for(player.app.cord())
    picture.expect_marked(if hint is :lead(lead) { lead.future_kink } else { none })
    _ = press_named_key(edit player)
  }
}

test "on a grid that's too large, the cursor and the mark are brought into view" {
  set_time_limit(120s)
  (level, size) = each((100, (80, 24)), (20, (80, 24)), (10, (40, 12)))
  var player = Player.start(level, 1, size)
  for _ in 0..12 {
    screen = player.press("h")
    expect screen.contains("▶") and screen.contains("▼")
    if player.app.future_kink() is not none {
      expect ["┄", "┅", "┆", "┇"].any(dash => screen.contains(dash))
    }

    expect not press_named_key(edit player).contains("Blocked")
  }

  expect player.app.game.round.moves.size == 12
}

test "at 40 by 12 the whole hint can be read" {
  var player = Player.start(1, 10, (40, 12)), roomy = Player.start(1, 10)
  hint = roomy.press("h").lines().first_where(line => line.contains("Hint:")) else panic("no hint")
  expect words_of(player.press("h")).contains(hint.trim())
}

test "a hint comes off the win, and the next tangle starts with none" {
  var player = Player.start(1, 4)
  expect not player.press("").contains("Hints")
  _ = player.press("hshuh")
  player.shrink_unaided()
  expect player.press("").contains(each("+110 points", "Score 110   Hints -10\n"))
  screen = player.press("\r")
  expect screen.contains("Level 2   Score 110") and not screen.contains("Hints")
  expect player.press("h").contains("Score 110   Hints -10\n")
}

test "the first dead end costs 10 for each row that the tangle began with, and settles nothing" {
  var player = Player.start(1, 10)
  player.shrink_unaided()
  dead_end = "Dead end: no kink can be reached from here."
  expect player.press("h").contains(each(dead_end, "5×5", "Score 0   Hints -70\n"))
  expect player.press("\r").contains("Untie this one first, or call it a knot.")
  screen = player.press("Wh")
  expect screen.contains(dead_end) and screen.contains("Hints -70\n")
  expect player.press("ky").contains("+20 points")
}

test "each cord is paid for once, and a win is worth 10 however much was spent" {
  var player = Player.start(1, 10)
  expect player.press("h" + "Sh".repeat(6)).contains("Hints -70\n")
  expect player.press("Sh").contains("Hints -70\n")
  expect player.press("Dh").contains("Hints -80\n")
  expect player.press("ky").contains("+10 points")
  expect player.press("\r").contains("Level 2   Score 10")
}

test "a wrong call costs no more for hints, and after it they're free and lead to the square" {
  var player = Player.start(1, 4)
  expect player.press("hky").contains("Score -70   Hints -10\n")
  expect follow_hints(edit player)
    .contains(each("The square is as small as it gets.", "Score -70 Hints -10 "))
  expect player.press("\r").contains("Level 1   Score -70")
}

test "a dead end after the verdict is free" {
  var player = Player.start(1, 10)
  _ = player.press("ky")
  screen = follow_hints(edit player)
  expect screen.contains("Dead end")
    and screen.contains("Score 70")
    and not screen.contains("Hints")
}

test "after starting over, a cord that was paid for is free, and still comes off the win" {
  var player = Player.start(1, 4)
  expect player.press("hs ").contains("6×6")
  expect player.press("ry").contains(each("7×7, 8 crossings", "Score 0   Hints -10\n"))
  screen = player.press("h")
  expect named_key(screen) == "s" and screen.contains("Hints -10\n")
  player.shrink_unaided()
  expect player.press("").contains("+110 points")
}

test "after starting over, a dead end that was paid for is free, and still comes off the win" {
  var player = Player.start(1, 10)
  player.shrink_unaided()
  dead_end = player.press("h")
  expect dead_end.contains(each("5×5", "Dead end", "Hints -70\n"))
  expect player.press("ry").contains("7×7")
  player.shrink_unaided()
  expect player.press("h") == dead_end and player.press("ky").contains("+20 points")
}

test "hints don't change the tangles that a seed deals, or what q does" {
  var helped = Player.start(1, 10), alone = Player.start(1, 10)
  _ = helped.press("hShky\r")
  _ = alone.press("ky\r")
  expect helped.app.game.round.puzzle == alone.app.game.round.puzzle

  var quitter = Player.start(1, 10)
  _ = quitter.press("hq")
  expect quitter.session.has_quit()
}
