// knot
//
// Plays Knot or Plain Loop on the terminal until the player quits.
import cli
import io
import screen_io { ScreenIo }
import terminal
import extra/term_ui as ui
import ./app { App }
import ./arrows { MendedScreen }
import ./game { Game }
import ./view

// Play has no last level, but a tangle far beyond this one would take minutes to deal.
type StartingLevel = Int where 1 <= it <= 100

// Untangle a cord, or call it a knot.
data Options {
  level: StartingLevel = 1,  // start at this level
  seed: u64?,                // deal the same tangles each time
}

Options is cli.Cli {}

// How long the program has to finish after a signal such as SIGTERM.
const time_to_stop = 5s

// Takes over the terminal, runs the view until it ends, and then puts the terminal back.
fn run_on_screen(edit app: App) -> ui.Ending {
  (ending, received) = terminal.full_screen(time_to_stop, screen => with ScreenIo = screen.io() {
    with ScreenIo = MendedScreen {} {
      ui.run(
        edit app,
        ui.Options { uses_mouse: false, uses_alt: false },
        (edit draft, edit provider) => with ui.View = edit provider { view.show(edit draft) },
      )
    }
  })

  // If a signal stopped the program, it exits by that signal once main has returned.
  if received is some(signal) { Signals.exit_with_signal(signal) }
  ending
}

fn main() -> u8 {
  options = cli.read<Options>("knot") catch e { return cli.report(e) }
  var app = App.new(Game.new(options.level, options.seed else Random.bytes(8).load_le64(0)))
  ending = run_on_screen(edit app) catch e {
    return io.report(1, "knot: can't use the terminal: {e}")
  }

  Console.print("Level {app.game.level}, score {app.game.score()}.")
  match ending {
    :quit => 0
    :interrupted => 130  // as a shell reports Ctrl-C
  }
}
