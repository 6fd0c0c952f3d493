// These watch the replay of the answer, and scroll it, as a player would.
import extra/tui { Frame }
import ../board
import ../grid { Grid, Spot }
import ../layout { Offset }
import ../puzzle { Puzzle }
import ../shape { Shape }
import ../test_helpers/picture { Picture }
import ../test_helpers/player { Player, down, left, right, up }
import ../test_helpers/samples { column, row, scrambled }

// The screen's lines between the header and the replay's status, and those from the status on.
fn split_screen(screen: Str) -> (List<Text>, List<Text>) {
  lines = screen.lines().map(line => Text(line))
  status = lines.find_where(line => line.contains("Retracing") or line.contains("It's a "))
    else panic("the replay has closed")
  (lines[1..status], lines[status..])
}

// Lets the replay play until it has this many moves to go. Returns how long that took.
fn watch_until(edit player: Player, moves_left: Size) -> Duration {
  var time = 0s
  while player.app.mode is :watching(stage, _) and stage > moves_left {
    wait = player.session.next_timeout() else panic("the replay has stopped")
    player.session.advance(wait)
    _ = player.look()
    time += wait
  }

  time
}

// All of a grid that's too large for a terminal of this width, at the scale that it has there.
fn whole_picture(cord: Grid, columns: Int) -> List<List<Char>> {
  var frame = Frame.new((max(columns, 2 * cord.size() + 3), cord.size() + 1))
  board.draw_replay(edit frame, cord, Offset {})
  frame.text().lines()[1..].map(line => line.trim().char_list())
}

// How many of the grid's columns and rows the board has room for.
fn room(edit player: Player) -> Spot {
  frame = player.look()
  size = player.app.cord_on_show().size()
  Spot { column: min(frame.columns / 2, size), row: min(split_screen(frame.text()).0.size, size) }
}

// Expects the board to show the grid from this column and row on, for as far as there's room.
// The terminal has to have an even width.
fn expect_view(edit player: Player, column: Size, row: Size) {
  in_view = room(edit player)
  frame = player.look()
  whole = whole_picture(player.app.cord_on_show(), frame.columns)
  lines = split_screen(frame.text()).0.filter(line => not line.is_blank())
  expect lines.size == in_view.row

  // A grid that fits is indented, and any other by at most the cell between two columns.
  fits = in_view.column == whole.size
  expect any indent in 0..if fits { frame.columns } else { 2 } {
    every y in 0..lines.size {
      expected = whole[row + y][2 * column..]
      shown = if fits { expected } else { expected.first_items(2 * in_view.column - 1) }
      lines[y].pad_end(2 * frame.columns).char_list()[indent..].first_items(shown.size) == shown
    }
  }
}

test "the answer can be watched only after the verdict, and ends at the shape" {
  (shape, header) =
    each((Shape.plain_loop, "2×2, 0 crossings"), (Shape.trefoil, "5×5, 3 crossings"))
  var player = Player.new(scrambled(shape))
  expect player.press("v").contains("Untie this one first")
  before = player.press("Wky")
  expect player.press("v").contains("Retracing the scramble")
  for stage in scrambled(shape).stages[1..].reversed() {
    Picture(player.look()).expect_cord(stage)
    player.session.advance(250ms)
    _ = player.press("")
  }

  Picture(player.look()).expect_cord(shape.grid())
  expect player.press("").contains(each("It's a {shape.title}.", header))
  expect player.press("n") == before
}

test "the replay counts down to its last move, and v starts it again" {
  var player = Player.start(1, 4)
  _ = player.press("kyv")
  _ = watch_until(edit player, 1)
  expect player.status_after("") == "Retracing the scramble: 1 move to go."
  _ = watch_until(edit player, 0)
  expect player.status_after("") == "It's a plain loop."
  expect player.status_after("v") == "Retracing the scramble: 18 moves to go."
}

test "at 80 by 24 the replay fits up to level 14, and after that it doesn't follow the cursor" {
  var fitting = Player.start(14, 1)
  _ = fitting.press("kyv")
  Picture(fitting.look()).expect_cord(fitting.app.cord())

  var middle = Player.start(15, 1), corner = Player.start(15, 1)
  replay = middle.press("kyv")
  expect ["╭", "╮", "╰", "╯"].sum(glyph => replay.count(glyph)) < 2 * 21
  expect corner.press(corner.keys_to(row(0)) + corner.keys_to(column(0)) + "kyv") == replay
}

test "the arrows bring the top and the bottom of the answer into view, and Esc goes back" {
  var player = Player.start(4, 7, (40, 12))
  before = player.press("ky")
  opening = player.press("v")
  _ = watch_until(edit player, 0)
  words = split_screen(player.press("")).1
  expect words[0].contains("It's a stevedore knot.") and words[1].contains("arrows scroll")
  expect player.app.cord_on_show().size() == 8 and room(edit player).row == 6
  expect_view(edit player, 0, 1)

  for (keys, top) in [(up.repeat(20), 0), (Text(down), 1), (down.repeat(20), 2)] {
    expect split_screen(player.press(keys)).1 == words
    expect_view(edit player, 0, top)
  }

  expect player.press("\x1b") == before and player.press("v") == opening
}

test "if the grid fits, no arrow moves the replay, closes it or changes its pace" {
  var player = Player.start(1, 4)
  expect player.press("kyv").contains("18 moves to go")
  for moves_left in reverse 0..18 {
    expect watch_until(edit player, moves_left) == 250ms
    screen = player.press("")
    for arrow in [up, left, down, down, right, right] { expect player.press(arrow) == screen }
  }

  expect player.press("").contains("It's a plain loop.")
}

test "a grid that only just fits is all in view, and doesn't scroll" {
  (level, size) = each((14, (80, 24)), (14, (40, 26)), (14, (39, 27)), (1, (40, 13)))
  var player = Player.start(level, 1, size)
  screen = player.press("kyv")
  Picture(player.look()).expect_cord(player.app.cord())
  expect player.press(each(up, down, left, right)) == screen
}

// Goes to the top left, and then a line at a time to the bottom right and back.
fn expect_all_within_reach(edit player: Player) {
  size = player.app.cord_on_show().size()
  in_view = room(edit player)
  (last_column, last_row) = (size - in_view.column, size - in_view.row)
  _ = player.press(up.repeat(size) + left.repeat(size))
  for steps in 1..=max(last_column, last_row) + 1 {
    _ = player.press(down + right)
    expect_view(edit player, min(steps, last_column), min(steps, last_row))
  }

  for steps in 1..=max(last_column, last_row) + 1 {
    _ = player.press(up + left)
    expect_view(edit player, max(last_column - steps, 0), max(last_row - steps, 0))
  }
}

test "each arrow scrolls by one line, as far as each edge, and changes nothing in the game" {
  var player = Player.start(each(15, 16, 19), 1, (each(40, 42, 60), each(12, 13, 20)))
  before = player.press("Wky" + left)
  game = (player.app.game.round, player.app.game.score(), player.app.cursor)
  _ = player.press("v")
  expect_all_within_reach(edit player)
  expect player.press("\x1b") == before
  expect (player.app.game.round, player.app.game.score(), player.app.cursor) == game
}

test "a replay that's scrolled to a corner stays there as the grid shrinks, and one arrow leaves it" {
  var player = Player.start(20, 1, (40, 12))
  is_top_left = each(true, false)
  _ = player.press("kyv" + (if is_top_left { up + left } else { down + right }).repeat(30))
  while player.app.mode is :watching(stage, _) and player.app.cord_on_show().size() > 7 {
    size = player.app.cord_on_show().size()
    in_view = room(edit player)
    (column, row) = if is_top_left { (0, 0) } else { (size - in_view.column, size - in_view.row) }
    expect_view(edit player, column, row)
    _ = watch_until(edit player, stage - 1)
  }

  _ = player.press(if is_top_left { down } else { up })
  expect_view(edit player, 0, if is_top_left { 1 } else { 0 })
}

type Step = arrow(u8) | wait | resize(columns: u8, rows: u8)

test "at no size do the arrows close the replay, or put any of it out of reach" (
  steps: List<Step>,
) {
  set_time_limit(120s)
  var player = Player.start(15, 1, (40, 12))
  before = player.press("ky")
  _ = player.press("v")
  for step in steps.first_items(12) {
    match step {
      :arrow(choice) =>
        _ = player.press([up, down, left, right][choice % 4].repeat(choice / 32 + 1))
      :wait => player.session.advance(1s)
      :resize(columns, rows) => player.session.resize((Int(columns) / 2, Int(rows) / 8))
    }

    _ = player.look()
  }

  player.session.resize((40, 24))
  expect_all_within_reach(edit player)
  player.session.resize((40, 12))
  expect player.press("\x1b") == before
}

test "any other key leaves the replay, however far it's scrolled, and does its usual job" {
  key = each("w", "a", "W", " ", "u", "\x08", "h", "k", "r", "y", "n", "v", "\r", "?", "q")
  var watcher = Player.start(4, 7, (40, 12)), player = Player.start(4, 7, (40, 12))
  expect watcher.press("Akyv" + down + down + key) == player.press("Aky" + key)
}

// A trefoil that takes this many moves to replay.
fn rolled(moves: Size) -> Puzzle {
  var puzzle = Puzzle.new(:trefoil)
  for _ in 0..moves { expect puzzle.twist(:roll(:row, :on)) }
  puzzle
}

test "up to 120 moves, a replay plays four a second" {
  moves = each(1, 119, 120)
  var player = Player.new(rolled(moves))
  _ = player.press("kyv")
  expect watch_until(edit player, 0) == 250ms * moves
}

test "a longer replay takes about 30 seconds, at an even pace" {
  moves = each(121, 150, 2000)
  var player = Player.new(rolled(moves))
  _ = player.press("ky")
  player.session.advance(1h)
  _ = player.press("v")
  first_half = watch_until(edit player, moves / 2)
  expect 14.5s < first_half < 15.5s and 29.5s < first_half + watch_until(edit player, 0) < 30.5s
}

test "a terminal that takes a second to draw slows only a short replay" {
  (moves, moves_left) = each((120, 105), (600, 300))
  var player = Player.new(rolled(moves))
  _ = player.press("kyv")
  for _ in 0..15 {
    player.session.advance(1s)
    _ = player.look()
  }

  expect player.press("").contains("{moves_left} moves to go")
}

test "after the program is suspended, a short replay goes on by one move, and a long one catches up" {
  set_time_limit(120s)
  (level, seed, pause, status) = each(
    (1, 4, 10s, "Retracing the scramble: 17 moves to go."),
    (100, 1, 35s, "It's a plain loop."),
  )
  var player = Player.start(level, u64(seed))
  _ = player.press("kyv")
  player.session.advance(pause)
  expect player.status_after("") == status
}

test "the largest replay plays on from its corner, and ends on time with the square in view" {
  set_time_limit(120s)
  var player = Player.start(100, 1)
  expect player.press("kyv" + down.repeat(200) + right.repeat(200)).contains("678 moves to go")
  expect_view(edit player, 106 - 40, 106 - 20)
  var time = 0s
  for moves_left in reverse 0..678 {
    time += watch_until(edit player, moves_left)
    expect split_screen(player.press("")).0.any(line => not line.is_blank())
  }

  expect 25s < time < 35s and player.press("").contains("It's a plain loop.")
  Picture(player.look()).expect_cord(player.app.game.round.puzzle.shape.grid())
}
