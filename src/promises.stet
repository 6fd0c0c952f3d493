// What `App.act` is proved to do, with one function for each subject. Each says whether an action
// that led from `before` to `after` kept its promises.
import ./app { Action, App }
import ./cursor { likeliest_kink }
import ./grid { Line, Move, smallest_size }
import ./hint { hint_for }

// The cord changes only as the player asks, so nothing else can lose or add a move.
pub spec fn moving(before: App, action: Action, after: App) -> Bool {
  (was, now) = (before.game.round, after.game.round)
  match action {
    :slide(axis, way) => has_tried(before, was.cord().slide(before.cursor.line(axis), way), after)
    :roll(axis, way) => has_tried(before, :roll(axis, way), after)
    :remove_kink if was.cord().size() > smallest_size =>
      has_tried(before, :remove_kink(likeliest_kink(was.cord(), before.cursor)), after)
    :undo if was.moves.size > 0 => true             // See `undo`.
    :confirm if is_restart(before, action) => true  // See `starting_over`.
    :next_tangle if was.outcome is not :open => true
    else => now.stages == was.stages
  }
}

// Whether just this move was made, if it was allowed, and otherwise refused with a notice.
spec fn has_tried(before: App, move: Move, after: App) -> Bool {
  if before.cord().allows(move) {
    after.game.round.moves == before.game.round.moves + [move] and after.notice is none
  } else {
    after.notice == some(:refused(move))
  }
}

pub spec fn refusals(before: App, after: App) -> Bool {
  cord = after.cord()

  // A refused move changes nothing.
  changes_nothing = if after.notice is some(:refused(move)) {
    not cord.allows(move)
      and after.game.round == before.game.round
      and after.cursor == before.cursor
  }

  // Removing a kink is refused only if no run anywhere is one step long.
  misses_no_kink = if after.notice is some(:refused(:remove_kink(_))) {
    every line: Line {
      if line.place < cord.size() { cord.run(line).high > cord.run(line).low + 1 }
    }
  }

  changes_nothing and misses_no_kink
}

// **Undo is always available,** in every mode, and whatever the verdict.
pub spec fn undo(before: App, action: Action, after: App) -> Bool {
  (was, now) = (before.game.round, after.game.round)
  if action is :undo and was.moves.size > 0 {
    now.stages == was.stages[..was.moves.size]
      and now.moves.size == was.moves.size - 1
      and after.notice is none
      and after.mode is :playing
  }
}

pub spec fn hints(before: App, action: Action, after: App) -> Bool {
  (was, now) = (before.game.round, after.game.round)

  // **A hint depends only on the cord, and changes neither the cord, what undo will do, the verdict
  // nor the score.** It ends the help, a replay or a question.
  only_tells = if action is :ask_for_hint {
    after.notice == some(:hint(hint_for(was.cord())))
      and after.mode is :playing
      and now.stages == was.stages
      and now.moves == was.moves
      and now.outcome == was.outcome
      and after.game.score() == before.game.score()
  }

  // **What a hint says to do is never refused,** from where it leaves the cursor.
  can_be_followed = match after.notice {
    some(:hint(:lead(lead))) => now.cord().allows(lead.move)
      and if lead.move is :swap(line) {
        now.cord().slide(after.cursor.line(line.axis), :on) == lead.move
      }
    some(:hint(:kink(line))) =>
      now.cord().allows(:remove_kink(line)) and after.cursor.line(line.axis) == line
    else => true
  }

  // A hint lasts until the next action, and nothing else is charged for or refunded.
  comes_only_if_asked = if action is not :ask_for_hint {
    after.notice is not some(:hint(_))
      and (leaves_tangle(before, action) or now.hint_costs == was.hint_costs)
  }

  only_tells and can_be_followed and comes_only_if_asked
}

pub spec fn verdict(before: App, action: Action, after: App) -> Bool {
  (was, now) = (before.game.round, after.game.round)
  is_call = action is :confirm and before.mode is :confirming_call

  // The verdict comes only from reaching the square, or from a call that was asked for first.
  has_a_cause = if was.outcome is :open {
    match now.outcome {
      :open => true
      :untied => now.cord().size() == smallest_size
      :called(_) | :miscalled => is_call
    }
  }

  // An open tangle can always be called, and a confirmed call always brings the verdict.
  can_call = if action is :ask_to_call and was.outcome is :open { after.mode is :confirming_call }
  call_settles = if is_call { now.outcome is not :open }

  // A tangle is left only once it's settled, and from then until it's left, the score stands.
  tangle_stays = if not leaves_tangle(before, action) {
    now.puzzle == was.puzzle and after.game.level == before.game.level
  }

  score_stands = if was.outcome is not :open { after.game.score() == before.game.score() }

  has_a_cause and can_call and call_settles and tangle_stays and score_stands
}

spec fn leaves_tangle(before: App, action: Action) -> Bool {
  action is :next_tangle and before.game.round.outcome is not :open
}

pub spec fn starting_over(before: App, action: Action, after: App) -> Bool {
  (was, now) = (before.game.round, after.game.round)

  // **Starting over always asks first,** in every mode. Any other action withdraws the question.
  asks_first = (after.mode is :confirming_restart) == (action is :ask_to_restart)
    and if action is :ask_to_restart { is_same_game(before, after) }

  // It gives exactly the tangle that was dealt, with the cursor in its middle.
  is_as_dealt = if is_restart(before, action) {
    now.cord() == was.puzzle.tangle()
      and now.moves.size == 0
      and after.cursor == now.cord().middle()
      and after.mode is :playing
      and after.notice is none
  }

  // It's free, and neither brings a verdict nor takes one back. **It never refunds a hint,** or
  // forgets what was paid for.
  keeps_tally = if is_restart(before, action) {
    now.outcome == was.outcome
      and after.game.score() == before.game.score()
      and now.has_same_hints_as(was)
  }

  // **It never changes which tangles come next.** Only going on to one moves the dealer.
  keeps_dealer = if action is not :next_tangle { after.game.deals_like(before.game) }

  asks_first and is_as_dealt and keeps_tally and keeps_dealer
}

spec fn is_restart(before: App, action: Action) -> Bool {
  action is :confirm and before.mode is :confirming_restart
}

// **Opening the help and closing it change nothing in the game.** It opens at its top.
pub spec fn help(before: App, action: Action, after: App) -> Bool {
  was_reading = before.mode is :reading_help(_)
  changes_nothing = if action is :toggle_help | :dismiss
      or (action is :next_tangle and was_reading) {
    is_same_game(before, after)
  }

  opens_at_top = if action is :toggle_help and not was_reading { after.mode == :reading_help(0) }

  changes_nothing and opens_at_top
}

spec fn is_same_game(before: App, after: App) -> Bool {
  identical(after.game, before.game) and after.cursor == before.cursor
}

pub spec fn quitting(before: App, action: Action, after: App) -> Bool {
  was = before.game.round

  // Quitting asks first, unless there's nothing to lose. Any other action withdraws the question.
  asks_first = if action is :quit {
    is_untouched = before.game.is_first_round and was.outcome is :open and was.moves.size == 0
    is_final = is_untouched or before.mode is :confirming_quit
    after.notice is none and after.mode == if is_final { :finished } else { :confirming_quit }
  } else {
    after.mode is not :confirming_quit and after.mode is not :finished
  }

  // **One press never loses a move, a verdict, a level or a score.**
  loses_nothing = if after.mode is :finished and before.mode is not :confirming_quit {
    was.moves.size == 0
      and was.outcome is :open
      and after.game.level == after.game.starting_level
      and after.game.score() == 0
  }

  asks_first and loses_nothing
}
