// Plays the game by its keys, with no terminal.
import extra/term_ui as ui
import extra/tui { Frame, Key }
import ../app { App }
import ../arrows { Mender }
import ../game { Game, Level }
import ../grid { Line, Move }
import ../hint { hint_for }
import ../keys { arrow_keys, bindings }
import ../puzzle { Puzzle }
import ../view
import ./samples { game_with }

pub const up = "\x1b[A"
pub const down = "\x1b[B"
pub const right = "\x1b[C"
pub const left = "\x1b[D"

// Every key that the game takes.
pub const game_keys: List<Key> =
  arrow_keys.map(arrow => arrow.0) + bindings.map(binding => binding.0)

pub data Player { app: App, session: ui.Session, mender: Mender = Mender {} }

pub fn Player.of(take game: Game, size: (Int, Int)) -> Player {
  Player { app: App.new(game), session: ui.Session.new(size) }
}

pub fn Player.new(take puzzle: Puzzle, size: (Int, Int) = (80, 24)) -> Player {
  Player.of(game_with(puzzle), size)
}

// As the program begins, given --level and --seed.
pub fn Player.start(level: Level, seed: u64, size: (Int, Int) = (80, 24)) -> Player {
  Player.of(Game.new(level, seed), size)
}

pub fn Player.look(edit self) -> Frame {
  @session.render((edit provider) => with ui.View = edit provider { view.show(edit @app) })
}

// Returns the text on the screen afterward.
pub fn Player.press(edit self, keys: Str) -> Text {
  @session.send_keys(@mender.mend(keys).utf8_lossy(), uses_alt: false)
  @look().text()
}

pub fn Player.press_key(edit self, key: Key) -> Frame {
  @session.send_event(:key(key, :plain))
  @look()
}

// Returns the line under the board afterward. At 80 columns, only two lines of keys are below it.
pub fn Player.status_after(edit self, keys: Str) -> Text {
  @press(keys).lines().last_items(3)[0].trim()
}

// The arrows, and then the key for the move.
pub fn Player.keys_for(self, move: Move) -> Text {
  match move {
    :roll(:row, way) => if way is :back { "W" } else { "S" }
    :roll(:column, way) => if way is :back { "A" } else { "D" }
    :swap(line) => @keys_to(line) + if line.axis is :row { "s" } else { "d" }
    :remove_kink(line) => {
      @keys_to(line)
        + @keys_to(Line { axis: line.axis.across, place: @app.cord().run(line).low })
        + " "
    }
  }
}

// The arrows that select this line.
pub fn Player.keys_to(self, line: Line) -> Text {
  steps = (line.place - @app.cursor.line(line.axis).place).floor_mod(@app.cord().size())
  (if line.axis is :row { down } else { right }).repeat(steps)
}

pub fn Player.expect_q_to_ask(edit self) {
  expect @press("q").contains("Press q again to quit.") and not @session.has_quit()
}

// Shrinks the tangle to its shape's size without pressing h.
pub fn Player.shrink_unaided(edit self) {
  loop {
    _ = @press(match hint_for(@app.cord()) {
      :lead(lead) => @keys_for(lead.move)
      :kink(_) => " "
      else => return
    })
  }
}

// The words on the screen, however they're broken into lines.
pub fn words_of(screen: Str) -> Text { screen.words().list().join(" ") }

// The key that the hint on this screen says to press.
pub fn named_key(screen: Str) -> Text? {
  name = try words_of(try screen.cut_text("Hint: press ").1).words().first()
  if name == "space" { " " } else { name }
}
