// What the screen shows, and what each key does.
import extra/term_ui as ui
import extra/tui { Key, Run, Style }
import ./app { Action, App, Notice }
import ./board

const bindings: List<(Key, Action)> = [
  (:up, :select(:row, :back)),
  (:down, :select(:row, :on)),
  (:left, :select(:column, :back)),
  (:right, :select(:column, :on)),
  (:char('w'), :slide(:row, :back)),
  (:char('s'), :slide(:row, :on)),
  (:char('a'), :slide(:column, :back)),
  (:char('d'), :slide(:column, :on)),
  (:char('W'), :roll(:row, :back)),
  (:char('S'), :roll(:row, :on)),
  (:char('A'), :roll(:column, :back)),
  (:char('D'), :roll(:column, :on)),
  (:char(' '), :remove_kink),
  (:char('u'), :undo),
  (:backspace, :undo),
]

const bold = Style { bold: true }
const dim = Style { dim: true }

// This runs again after every key or timer, so it changes the state only inside a handler.
pub fn show(edit app: App) {
  for (key, action) in bindings {
    if ui.is_pressed(key) { app.act(action) }
  }

  if ui.is_pressed(:char('q')) { ui.quit() }

  header(app)
  marks = board.Marks { cursor: app.cursor, in_the_way: app.in_the_way() }
  ui.canvas((edit frame) => board.draw(edit frame, app.cord(), marks))
  ui.styled_text([status(app)], align: :center)
  key_row([
    ("arrows", "select"),
    ("w s", "slide row"),
    ("a d", "slide column"),
    ("W A S D", "roll"),
  ])
  key_row([("space", "remove kink"), ("u", "undo"), ("q", "quit")])
}

fn header(app: App) {
  size = app.cord().size()
  crossings = app.cord().crossing_count().with_noun("crossing", "crossings")
  ui.row(gap: 2, () => {
    ui.label(" Knot or Plain Loop", style: bold)
    ui.label("{size}×{size}, {crossings}", style: dim, align: :center, width: :fill)
    ui.label("Level {app.game.level}   Score {app.game.score()} ", style: bold)
  })
}

fn status(app: App) -> Run {
  if app.notice is some(notice) {
    return Run { text: explain(notice), style: board.blocked_style }
  }

  kinks = app.cord().kinks().size
  if kinks == 0 {
    return Run { text: "Slide the strands until a run is just one step long." }
  }

  Run { text: "{kinks.with_noun("kink", "kinks")} to remove.", style: board.kink_style }
}

fn explain(notice: Notice) -> Text {
  match notice {
    :refused(:swap(line)) =>
      "Blocked: those {line.axis.name}s overlap, and neither is inside the other."
    :refused(_) => "There's no kink to remove. A kink is a run that's just one step long."
    :nothing_to_undo => "There are no moves to undo."
  }
}

fn key_row(keys: [(Str, Str)]) {
  var runs = List<Run>()
  for (key, meaning) in keys {
    if not runs.is_empty() { runs.push(Run { text: "   " }) }
    runs += [Run { text: key, style: bold }, Run { text: " {meaning}", style: dim }]
  }

  ui.styled_text(runs, align: :center)
}
