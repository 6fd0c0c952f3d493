// What the screen shows, and what each key does.
import bytes { encode_to, try_decode }
import extra/term_ui as ui
import extra/tui { Key, Run, Style }
import ./app { Action, App, Notice }
import ./board
import ./grid { Move }
import ./help
import ./layout { Offset }
import ./round { Round }

pub const bindings: List<(Key, Action)> = [
  (:up, :select(:row, :back)),
  (:down, :select(:row, :on)),
  (:left, :select(:column, :back)),
  (:right, :select(:column, :on)),
  (:char('w'), :slide(:row, :back)),
  (:char('s'), :slide(:row, :on)),
  (:char('a'), :slide(:column, :back)),
  (:char('d'), :slide(:column, :on)),
  (:char('W'), :roll(:row, :back)),
  (:char('S'), :roll(:row, :on)),
  (:char('A'), :roll(:column, :back)),
  (:char('D'), :roll(:column, :on)),
  (:char(' '), :remove_kink),
  (:char('u'), :undo),
  (:backspace, :undo),
  (:char('h'), :ask_for_hint),
  (:char('k'), :ask_to_call),
  (:char('r'), :ask_to_restart),
  (:char('y'), :confirm),
  (:char('n'), :dismiss),
  (:escape, :dismiss),
  (:enter, :next_tangle),
  (:char('v'), :watch_answer),
  (:char('?'), :toggle_help),
  (:char('q'), :quit),
]

const answer_pace = 250ms
const longest_answer = 30s
const title = " Knot or Plain Loop"
const header_gap = 2
const key_gap = "   "

const bold = Style { bold: true }
const dim = Style { dim: true }

// This runs again after every key or timer, so it changes the state only inside a handler.
pub fn show(edit app: App) {
  for (key, action) in bindings {
    // The help and the replay take these for scrolling.
    if app.mode is :reading_help(_) and key is :up | :down { continue }
    if app.mode is :watching(_, _) and action is :select(_, _) { continue }
    if ui.is_pressed(key) { app.act(action) }
  }

  // Some terminals send this for Backspace.
  if ui.is_pressed(:char('h'), mods: :ctrl) { app.act(:undo) }

  if app.mode is :finished { ui.quit() }

  if app.mode is :watching(stage, _) and stage > 0 { play_answer(edit app) }

  if app.mode is :reading_help(top) { return help.show(edit app, top) }

  header(app)
  if app.mode is :watching(_, scroll) { replay(edit app, scroll) } else { tangle(app) }
  ui.styled_text([status(app)], align: :center)
  key_rows(app)
}

fn tangle(app: App) {
  marks = board.Marks {
    cursor: app.cursor,
    in_the_way: app.in_the_way(),
    future_kink: app.future_kink(),
  }

  ui.canvas((edit frame) => board.draw_in_play(edit frame, app.cord(), marks))
}

// Shows the answer's current stage, and takes the arrows.
fn replay(edit app: App, scroll: Offset) {
  ui.with_size((columns, rows) => {
    for (key, action) in bindings {
      if action is :select(axis, way) and ui.is_pressed(key) {
        app.scroll_answer(scroll.stepped(axis, way, columns, rows, app.cord_on_show().size()))
      }
    }

    ui.canvas((edit frame) => board.draw_replay(edit frame, app.cord_on_show(), scroll))
  })
}

fn play_answer(edit app: App) {
  pace = min(answer_pace, longest_answer / app.game.round.puzzle.moves_back.size)
  now = ui.elapsed()
  ui.with_state("answer", "", now, try_decode<Duration>, encode_to<Duration>, (edit played_to) => {
    if ui.every("move", pace) {
      // A slow terminal misses beats, which a long replay has to make up for to end on time.
      moves = if pace < answer_pace { (now - played_to) / pace } else { 1 }
      for _ in 0..moves { app.step_answer() }
      played_to += pace * moves
    }
  })
}

// The tally stays whole. If there's too little room, the title goes, and then the
// size.
fn header(app: App) {
  size = app.cord_on_show().size()
  crossings = app.cord_on_show().crossing_count().with_noun("crossing", "crossings")
  measures = "{size}×{size}, {crossings}"
  ui.with_size(height: :fixed(1), (columns, _) => {
    scores = tally(app, columns)
    room = columns - scores.size - header_gap - measures.char_count()
    ui.row(gap: header_gap, () => {
      if room >= title.size + header_gap { ui.label(title, style: bold) }
      if room >= 0 { ui.label(measures, style: dim, align: :center, width: :fill) }
      ui.label(scores, style: bold, align: :right, width: if room >= 0 { :auto } else { :fill })
    })
  })
}

fn tally(app: App, columns: Int) -> Text {
  var parts: List<Text> = ["Level {app.game.level}", "Score {app.game.score()}"]
  if app.game.round.hint_costs > 0 { parts.push("Hints -{app.game.round.hint_costs}") }
  spaced = parts.join("   ") + " "
  if spaced.size <= columns { spaced } else { parts.join(" ") }
}

fn status(app: App) -> Run {
  if app.notice is some(notice) {
    style = if notice is :hint(_) { board.hint_style } else { board.blocked_style }
    return Run { text: explain(notice), style }
  }

  if app.mode is :confirming_quit {
    return Run { text: "Press q again to quit.", style: board.cursor_style }
  }

  if app.mode is :confirming_restart {
    return Run { text: "Start this tangle over? Press y or n.", style: board.cursor_style }
  }

  round = app.game.round
  if app.mode is :confirming_call {
    text = "Call it a knot? It's final, and a wrong call costs {round.stake()}. Press y or n."
    return Run { text, style: board.cursor_style }
  }

  if app.mode is :watching(stage, _) {
    if stage == 0 {
      return Run { text: "It's a {round.puzzle.shape.title}.", style: board.kink_style }
    }

    return Run { text: "Retracing the scramble: {stage.with_noun("move", "moves")} to go." }
  }

  (text, style) = match round.outcome {
    :open => return advice(round)
    :untied => ("A plain loop, and you untied it!", board.kink_style)
    :called(_) => ("Right, it's a {round.puzzle.shape.title}!", board.kink_style)
    :miscalled => ("Wrong, it's a plain loop.", board.blocked_style)
  }

  sign = if round.points() > 0 { "+" } else { "" }
  Run { text: "{text} {sign}{round.points()} points. Press Enter for the next.", style }
}

fn advice(round: Round) -> Run {
  if round.moves.is_empty() {
    return Run { text: "Knot or plain loop? Shrink the cord to a square, or call it a knot." }
  }

  kinks = round.cord().kinks().size
  if kinks == 0 {
    return Run { text: "Slide the strands until a run is just one step long." }
  }

  Run { text: "{kinks.with_noun("kink", "kinks")} to remove.", style: board.kink_style }
}

fn explain(notice: Notice) -> Text {
  match notice {
    :refused(:swap(line)) =>
      "Blocked: those {line.axis.name}s overlap, and neither is inside the other."
    :refused(_) => "There's no kink to remove. A kink is a run that's just one step long."
    :already_square | :hint(:square) =>
      "The square is as small as it gets. Press Enter for the next."
    :nothing_to_undo => "There are no moves to undo."
    :not_settled => "Untie this one first, or call it a knot."
    :hint(:lead(lead)) => {
      distance = lead.distance.with_noun("move", "moves")
      "Hint: press {how_to_make(lead.move)}. A kink is {distance} away."
    }
    :hint(:kink(line)) => "Hint: press {how_to_make(:remove_kink(line))}."
    :hint(:dead_end) => "Dead end: no kink can be reached from here."
    :hint(:not_found) => "No hint found."
  }
}

// A hint leaves the cursor on the first line of a swap.
fn how_to_make(move: Move) -> Str {
  match move {
    :swap(line) if line.axis is :row => "s to slide this row down"
    :swap(_) => "d to slide this column right"
    :roll(:row, :back) => "W to roll the grid up"
    :roll(:row, :on) => "S to roll the grid down"
    :roll(:column, :back) => "A to roll the grid left"
    :roll(:column, :on) => "D to roll the grid right"
    :remove_kink(_) => "space to remove this kink"
  }
}

// Each group takes one line at 80 columns and two at 40. Any more would come out of the board.
fn key_rows(app: App) {
  is_watching = app.mode is :watching(_, _)
  key_row([
    ("arrows", if is_watching { "scroll" } else { "select" }),
    ("w s", "slide row"),
    ("a d", "slide column"),
    ("W A S D", "roll"),
    ("u", "undo"),
  ])
  var keys: List<(Str, Str)> = [("space", "remove kink"), ("h", "hint"), ("r", "restart")]
  if app.game.round.outcome is :open {
    keys.push(("k", "it's a knot!"))
  } else {
    keys.push(if is_watching { ("esc", "stop") } else { ("v", "answer") })
    keys.push(("enter", "next"))
  }

  keys += [("?", "help"), ("q", "quit")]
  key_row(keys)
}

// Goes on to another line if it has to, but never between a key and its meaning.
fn key_row(keys: [(Str, Str)]) {
  ui.with_size(height: :fit, (columns, _) => {
    var runs = List<Run>()
    for (key, meaning) in keys {
      width = runs.sum(run => run.text.char_count()) + "{key_gap}{key} {meaning}".char_count()
      if not runs.is_empty() and width > columns {
        ui.styled_text(replace(edit runs, []), align: :center)
      }

      if not runs.is_empty() { runs.push(Run { text: key_gap }) }
      runs += [Run { text: key, style: bold }, Run { text: " {meaning}", style: dim }]
    }

    ui.styled_text(runs, align: :center)
  })
}
