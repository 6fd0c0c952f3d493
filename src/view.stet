// What the screen shows: the header, the board, the status line and the list of keys.
import bytes { encode_to, try_decode }
import extra/term_ui as ui
import extra/tui { Style }
import ./app { App }
import ./board
import ./help
import ./keys
import ./layout { Offset }
import ./status

const answer_pace = 250ms
const longest_answer = 30s
const title = " Knot or Plain Loop"
const header_gap = 2
const key_gap = "   "

const bold = Style { bold: true }
const dim = Style { dim: true }

// This runs again after every key or timer, so it changes the state only inside a handler.
pub fn show(edit app: App) {
  keys.handle(edit app)
  if app.mode is :finished { ui.quit() }

  if app.mode is :watching(stage, _) and stage > 0 { play_answer(edit app) }

  if app.mode is :reading_help(top) { return help.show(edit app, top) }

  header(app)
  if app.mode is :watching(_, scroll) { replay(edit app, scroll) } else { tangle(app) }
  status.show(app)
  key_rows(app)
}

fn tangle(app: App) {
  marks = board.Marks {
    cursor: app.cursor,
    in_the_way: app.in_the_way(),
    future_kink: app.future_kink(),
  }

  ui.canvas((edit frame) => board.draw_in_play(edit frame, app.cord(), marks))
}

// Shows the answer's current stage, and takes the arrows.
fn replay(edit app: App, scroll: Offset) {
  ui.with_size((columns, rows) => {
    for (key, axis, way) in keys.arrow_keys {
      if ui.is_pressed(key) {
        app.scroll_answer(scroll.stepped(axis, way, columns, rows, app.cord_on_show().size()))
      }
    }

    ui.canvas((edit frame) => board.draw_replay(edit frame, app.cord_on_show(), scroll))
  })
}

fn play_answer(edit app: App) {
  pace = min(answer_pace, longest_answer / app.game.round.puzzle.moves_back.size)
  now = ui.elapsed()
  ui.with_state("answer", "", now, try_decode<Duration>, encode_to<Duration>, (edit played_to) => {
    if ui.every("move", pace) {
      // A slow terminal misses beats, which a long replay has to make up for to end on time.
      moves = if pace < answer_pace { (now - played_to) / pace } else { 1 }
      for _ in 0..moves { app.step_answer() }
      played_to += pace * moves
    }
  })
}

// The tally stays whole. If there's too little room, the title goes, and then the size.
fn header(app: App) {
  size = app.cord_on_show().size()
  crossings = app.cord_on_show().crossing_count().with_noun("crossing", "crossings")
  measures = "{size}×{size}, {crossings}"
  ui.with_size(height: :fixed(1), (columns, _) => {
    scores = tally(app, columns)
    room = columns - scores.size - header_gap - measures.char_count()
    ui.row(gap: header_gap, () => {
      if room >= title.size + header_gap { ui.label(title, style: bold) }
      if room >= 0 { ui.label(measures, style: dim, align: :center, width: :fill) }
      ui.label(scores, style: bold, align: :right, width: if room >= 0 { :auto } else { :fill })
    })
  })
}

fn tally(app: App, columns: Int) -> Text {
  var parts: List<Text> = ["Level {app.game.level}", "Score {app.game.score()}"]
  if app.game.round.hint_costs > 0 { parts.push("Hints -{app.game.round.hint_costs}") }
  spaced = parts.join("   ") + " "
  if spaced.size <= columns { spaced } else { parts.join(" ") }
}

// Each group takes one line at 80 columns and two at 40. Any more would come out of the board.
fn key_rows(app: App) {
  is_watching = app.mode is :watching(_, _)
  key_row([
    ("arrows", if is_watching { "scroll" } else { "select" }),
    ("w s", "slide row"),
    ("a d", "slide column"),
    ("W A S D", "roll"),
    ("u", "undo"),
  ])
  var entries: List<(Str, Str)> = [("space", "remove kink"), ("h", "hint"), ("r", "restart")]
  if app.game.round.outcome is :open {
    entries.push(("k", "it's a knot!"))
  } else {
    entries.push(if is_watching { ("esc", "stop") } else { ("v", "answer") })
    entries.push(("enter", "next"))
  }

  entries += [("?", "help"), ("q", "quit")]
  key_row(entries)
}

// Goes on to another line if it has to, but never between a key and its meaning.
fn key_row(entries: [(Str, Str)]) {
  ui.with_size(height: :fit, (columns, _) => {
    var pieces = List<tui.Run>()
    for (key, meaning) in entries {
      width = pieces.sum(piece => piece.text.char_count()) + "{key_gap}{key} {meaning}".char_count()
      if not pieces.is_empty() and width > columns {
        ui.styled_text(replace(edit pieces, []), align: :center)
      }

      if not pieces.is_empty() { pieces.push(tui.Run { text: key_gap }) }
      pieces += [tui.Run { text: key, style: bold }, tui.Run { text: " {meaning}", style: dim }]
    }

    ui.styled_text(pieces, align: :center)
  })
}
