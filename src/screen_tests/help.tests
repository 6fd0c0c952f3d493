// These read the help off the screen, as a player would.
import ../game { Game }
import ../test_helpers/player { Player, down, up }
import ../test_helpers/samples { game_with, scrambled }

const every_word = """
  Shrink the cord to a plain square, or decide that it can't be done and call it a knot.
  No move ever passes the cord through itself.
  arrows Select a row and a column.
  w s a d Slide the selected row up or down, or the column left or right.
  It swaps with its neighbor, unless their runs hook each other:
  nested: yes clear: yes hooked: no
  W S A D Roll the grid, which carries one edge around to the other side.
  space Remove the nearest kink, which is a run just one step long.
  u Undo a move, at any time.
  r Start this tangle over, for free. Bought hints and any verdict stay.
  h Get a hint, which marks the next kink with dashes. Hints come off a win, but leave at least 10.
  A swap or a roll costs 10, once for each cord.
  The first dead end costs 10 for each row that the tangle began with.
  The rest are free, as are all after the verdict.
  k Call it a knot. A wrong call costs points, and can't be undone.
  A plain loop can always be shrunk further, but a knot gets stuck.
  """

const drawings: List<[Str; 3]> = [
  ["╭───────────╮", "    ╭───╮    ", " nested: yes "],
  ["╭───╮        ", "        ╭───╮", " clear: yes  "],
  ["╭───────╮    ", "    ╭───│───╮", " hooked: no  "],
]

// The rows inside the help's border.
fn rows_in_view(screen: Str) -> List<Text> {
  expect screen.contains("How to play") and screen.contains("Press Esc to go back.")
  rows = screen.lines().filter(line => line.starts_with("│"))
  rows.map(row => Text(row.trim_prefix("│").trim_suffix("│")))
}

// Presses the down arrow for as long as the screen says that there's more. Returns each row seen.
fn read_to_end(edit player: Player) -> List<Text> {
  var screen = player.press("")
  var page = rows_in_view(screen)
  while screen.contains("for more") {
    screen = player.press(down)
    rows = rows_in_view(screen)
    expect rows[..rows.size - 1] == page.last_items(rows.size - 1) and page.size < 100
    page.push(rows[rows.size - 1])
  }

  page
}

// Whether the drawing's rows are on the page, one right below another.
fn has_drawing(page: [Text], drawing: [Str]) -> Bool {
  glyphs = drawing.map(row => row.char_list())
  for y in 0..=page.size - drawing.size {
    rows = page[y..y + drawing.size].map(row => row.char_list())
    for x in 0..=rows[0].size - glyphs[0].size {
      if rows.map(row => copy row[x..x + glyphs[0].size]) == glyphs { return true }
    }
  }

  false
}

fn expect_whole(page: [Text]) {
  prose = page.filter(row => not row.contains("╭")).join(" ")
  expect prose.words().list() == every_word.words().list()
  for drawing in drawings { expect has_drawing(page, drawing) }
}

test "in a small terminal, the down arrow shows all of the help, and Esc goes back" {
  var player = Player.start(1, 1, each((60, 20), (40, 12), (80, 18)))
  board = player.press("")
  top = player.press("?")
  expect_whole(read_to_end(edit player))
  end = player.press("")
  expect end != top and player.press(down) == end
  expect player.press("\x1b") == board and player.press("?") == top
}

test "at 80 by 24 the help is all in view, the arrows change nothing, and it goes away" {
  var player = Player.of(each(Game.new(1, 1), game_with(scrambled(:trefoil))), (80, 24))
  board = player.press("")
  screen = player.press("?")
  expect_whole(rows_in_view(screen))
  expect screen.contains("Shrink the cord") and screen.contains("a knot gets stuck.")
  expect not screen.contains("for more") and player.press(each("", down, up)) == screen
  expect player.press(each("?", "\r", "n")) == board
}

fn bottom_line(screen: Str) -> Text { screen.lines().last_items(1)[0].trim() }

test "the bottom line says which ways the help scrolls" {
  var player = Player.start(1, 1, (40, 12)), roomy = Player.start(1, 1)
  expect bottom_line(player.press("?")) == "↓ for more. Press Esc to go back."
  expect bottom_line(player.press(down)) == "↑↓ for more. Press Esc to go back."
  expect bottom_line(player.press(down.repeat(100))) == "↑ to reread. Press Esc to go back."
  expect bottom_line(roomy.press("?")) == "Press Esc to go back."
}

test "enlarging the terminal at the help's end brings all of it into view" {
  var player = Player.start(1, 1, (40, 12))
  _ = player.press("?" + down.repeat(100))
  player.session.resize((80, 24))
  expect_whole(rows_in_view(player.press("")))
}

// A sentence goes on in the next row only if its next word wouldn't fit in this one.
fn expect_flowing(page: [Text]) {
  for y, row in page {
    is_drawing = ["╭", ": yes", ": no"].any(mark => row.contains(mark))
    text = row.trim_end()
    if is_drawing or text.is_empty() or text.ends_with(".") or text.ends_with(":") { continue }
    next_word = page[y + 1].words().first() else panic("a sentence breaks off")
    expect text.size + 1 + next_word.size > row.size
  }
}

fn expect_readable(size: (Int, Int)) {
  var player = Player.start(1, 1, size)
  top = player.press("?")
  page = read_to_end(edit player)
  expect_whole(page)
  expect_flowing(page)
  end = player.press("")
  expect player.press(down) == end

  // The up arrow goes back a row at a time, and stops at the top.
  height = rows_in_view(top).size
  for y in reverse 0..page.size - height {
    expect rows_in_view(player.press(up)) == page[y..y + height]
  }

  expect player.press(up) == top
}

test "all of the help can be read at every width, in the shortest terminal" {
  expect_readable((each(40..=100), 12))
}

test "all of the help can be read at every height, in the narrowest terminal" {
  expect_readable((40, each(12..=45)))
}

test "all of the help can be read at any size from 40 by 12 up" (wider: u8, taller: u8) {
  expect_readable((40 + Int(wider), 12 + Int(taller)))
}

type Step = scroll_up | scroll_down | resize(columns: u8, rows: u8)

test "at no size do up and down close the help, or change the game" (steps: List<Step>) {
  var player = Player.start(1, 1, each((0, 0), (1, 1), (10, 3), (40, 12)))
  _ = player.press("Wky")
  before = (player.app.game.round, player.app.cursor)
  _ = player.press("?")
  for step in steps.first_items(20) {
    if step is :resize(columns, rows) { player.session.resize((Int(columns), Int(rows))) }
    _ = player.press(match step {
      :scroll_up => up
      :scroll_down => down
      :resize(_, _) => ""
    })
  }

  player.session.resize((80, 24))
  expect_whole(rows_in_view(player.press("")))
  expect (player.app.game.round, player.app.cursor) == before
}

test "arrows that arrive together scroll as they do one at a time, even just after a resize" {
  var player = Player.start(1, 1, (40, 12)), reader = Player.start(1, 1, (40, 12))
  _ = reader.press("?")
  page = read_to_end(edit reader)
  expect rows_in_view(player.press("?" + down.repeat(3))) == page[3..12]
  expect rows_in_view(player.press(down.repeat(100) + up)) == page.last_items(10)[..9]
  player.session.resize((40, 22))
  expect rows_in_view(player.press(up)) == page.last_items(20)[..19]
  expect rows_in_view(player.press("??")) == page[..19]
}

test "any other key leaves the help, however far it's scrolled, and does its usual job" {
  key = each("\x1b[C", "\x1b[D", "w", "W", " ", "u", "\x08", "h", "k", "r", "v", "q")
  var reader = Player.start(1, 1, (40, 12)), player = Player.start(1, 1, (40, 12))
  expect reader.press("A?" + down + down + key) == player.press("A" + key)
}
