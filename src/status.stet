// The line under the board: a notice, a question, the replay's progress, the verdict or advice.
import extra/term_ui as ui
import extra/tui { Style }
import ./app { App, Notice }
import ./board { blocked_style, cursor_style, hint_style, kink_style }
import ./grid { Move }
import ./round { Round }

type Message { text: Text, style: Style = Style {} }

pub fn show(app: App) {
  Message { text, style } = message(app)
  ui.styled_text([tui.Run { text, style }], align: :center)
}

fn message(app: App) -> Message {
  if app.notice is some(notice) {
    style = if notice is :hint(_) { hint_style } else { blocked_style }
    return Message { text: explain(notice), style }
  }

  round = app.game.round
  match app.mode {
    :confirming_quit => question("Press q again to quit.")
    :confirming_restart => question("Start this tangle over? Press y or n.")
    :confirming_call =>
      question("Call it a knot? It's final, and a wrong call costs {round.stake()}. Press y or n.")
    :watching(0, _) => Message { text: "It's a {round.puzzle.shape.title}.", style: kink_style }
    :watching(stage, _) => Message {
      text: "Retracing the scramble: {stage.with_noun("move", "moves")} to go.",
    }
    :playing | :finished | :reading_help(_) => verdict(round) else advice(round)
  }
}

fn question(take text: Text) -> Message { Message { text, style: cursor_style } }

fn verdict(round: Round) -> Message? {
  (text, style) = match round.outcome {
    :open => return none
    :untied => ("A plain loop, and you untied it!", kink_style)
    :called(_) => ("Right, it's a {round.puzzle.shape.title}!", kink_style)
    :miscalled => ("Wrong, it's a plain loop.", blocked_style)
  }

  sign = if round.points() > 0 { "+" } else { "" }
  Message { text: "{text} {sign}{round.points()} points. Press Enter for the next.", style }
}

fn advice(round: Round) -> Message {
  if round.moves.is_empty() {
    return Message { text: "Knot or plain loop? Shrink the cord to a square, or call it a knot." }
  }

  kinks = round.cord().kinks().size
  if kinks == 0 {
    return Message { text: "Slide the strands until a run is just one step long." }
  }

  Message { text: "{kinks.with_noun("kink", "kinks")} to remove.", style: kink_style }
}

fn explain(notice: Notice) -> Text {
  match notice {
    :refused(:swap(line)) =>
      "Blocked: those {line.axis.name}s overlap, and neither is inside the other."
    :refused(_) => "There's no kink to remove. A kink is a run that's just one step long."
    :already_square | :hint(:square) =>
      "The square is as small as it gets. Press Enter for the next."
    :nothing_to_undo => "There are no moves to undo."
    :not_settled => "Untie this one first, or call it a knot."
    :hint(:lead(lead)) => {
      distance = lead.distance.with_noun("move", "moves")
      "Hint: press {how_to_make(lead.move)}. A kink is {distance} away."
    }
    :hint(:kink(line)) => "Hint: press {how_to_make(:remove_kink(line))}."
    :hint(:dead_end) => "Dead end: no kink can be reached from here."
    :hint(:not_found) => "No hint found."
  }
}

// A hint leaves the cursor on the first line of a swap.
fn how_to_make(move: Move) -> Str {
  match move {
    :swap(line) if line.axis is :row => "s to slide this row down"
    :swap(_) => "d to slide this column right"
    :roll(:row, :back) => "W to roll the grid up"
    :roll(:row, :on) => "S to roll the grid down"
    :roll(:column, :back) => "A to roll the grid left"
    :roll(:column, :on) => "D to roll the grid right"
    :remove_kink(_) => "space to remove this kink"
  }
}
