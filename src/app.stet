// The state of the interface, and what the player can do to it. It knows nothing about keys.
import ./cursor { likeliest_kink, on_same_strands }
import ./game { Game }
import ./grid { Axis, Grid, Line, Move, Offset, Spot, Way, smallest_size }
import ./hint { Hint, hint_for }
import ./round { Round }

pub type Action =
  | select(Axis, Way)
  | slide(Axis, Way)  // the selected row or column
  | roll(Axis, Way)
  | remove_kink
  | undo
  | ask_for_hint
  | ask_to_call
  | ask_to_restart
  | confirm  // the call or the restart that was just asked for
  | next_tangle
  | watch_answer
  | toggle_help
  | quit
  | dismiss

// Why the last action did nothing, or the hint that it asked for.
pub type Notice = refused(Move) | already_square | nothing_to_undo | not_settled | hint(Hint)

// A mode other than `playing` lasts only until the next action, so every key works in each of them.
pub type Mode =
  | playing
  | confirming_call
  | confirming_restart
  | confirming_quit
  | finished
  | reading_help(top: Size)                // the first row in view
  | watching(stage: Size, scroll: Offset)  // the puzzle's stages, counting down to its shape

pub type App {
  pub readonly game: Game,
  pub readonly cursor: Spot,
  pub readonly mode: Mode = :playing,
  pub readonly notice: Notice? = none,
}
  // The cursor is always on the grid.
  claim @cursor.row < @game.round.cord().size() and @cursor.column < @game.round.cord().size()

  // The answer is replayed only after the verdict.
  claim if @mode is :watching(stage, _) {
    @game.round.outcome is not :open and stage < @game.round.puzzle.stages.size
  }

pub fn App.new(take game: Game) -> App { App { cursor: game.round.cord().middle(), game } }

pub fn App.cord(self) -> read Grid { @game.round.cord() }

pub fn App.cord_on_show(self) -> read Grid {
  if @mode is :watching(stage, _) { @game.round.puzzle.stages[stage] } else { @cord() }
}

pub fn App.in_the_way(self) -> List<Line> {
  if @notice is some(:refused(move)) { @cord().in_the_way(move) } else { [] }
}

pub fn App.future_kink(self) -> Line? {
  if @notice is some(:hint(:lead(lead))) { lead.future_kink } else { none }
}

pub fn App.act(edit self, action: Action) {
  spec was = old @game.round
  spec is_restart = action is :confirm and old @mode is :confirming_restart

  // **Undo is always available,** in every mode, and whatever the verdict.
  claim if action is :undo and was.moves.size > 0 {
    @game.round.stages == was.stages[..was.moves.size] and @notice is none and @mode is :playing
  }

  // The cord changes only as the player asks, so nothing else can lose or add a move.
  claim match action {
    :slide(axis, way) => @has_tried(was, was.cord().slide((old @cursor).line(axis), way))
    :roll(axis, way) => @has_tried(was, :roll(axis, way))
    :remove_kink if was.cord().size() > smallest_size =>
      @has_tried(was, :remove_kink(likeliest_kink(was.cord(), old @cursor)))
    :undo if was.moves.size > 0 => @game.round.moves.size == was.moves.size - 1
    :confirm if is_restart => @cord() == was.puzzle.tangle() and @game.round.moves.size == 0
    :next_tangle if was.outcome is not :open => true
    else => @game.round.stages == was.stages
  }

  // A refused move changes nothing.
  claim if @notice is some(:refused(move)) {
    not @cord().allows(move) and @game.round == was and @cursor == old @cursor
  }

  // Removing a kink is refused only if no run anywhere is one step long.
  claim if @notice is some(:refused(:remove_kink(_))) {
    every line: Line {
      if line.place < @cord().size() { @cord().run(line).high > @cord().run(line).low + 1 }
    }
  }

  // **A hint depends only on the cord, and changes neither the cord, what undo will do, the verdict
  // nor the score.** It ends the help, a replay or a question.
  claim if action is :ask_for_hint {
    @notice == some(:hint(hint_for(was.cord())))
      and @mode is :playing
      and @game.round.stages == was.stages
      and @game.round.moves == was.moves
      and @game.round.outcome == was.outcome
      and @game.score() == (old @game).score()
  }

  // A hint lasts until the next action, and nothing else is charged for or refunded.
  claim if action is not :ask_for_hint { @notice is not some(:hint(_)) }
  claim if action is not :ask_for_hint and (was.outcome is :open or action is not :next_tangle) {
    @game.round.hint_costs == was.hint_costs
  }

  // **What a hint says to do is never refused,** from where it leaves the cursor.
  claim if @notice is some(:hint(:lead(lead))) {
    @cord().allows(lead.move)
      and if lead.move is :swap(line) { @cord().slide(@cursor.line(line.axis), :on) == lead.move }
  }

  claim if @notice is some(:hint(:kink(line))) {
    @cord().allows(:remove_kink(line)) and @cursor.line(line.axis) == line
  }

  // The verdict comes only from reaching the square, or from a call that was asked for first.
  claim if was.outcome is :open {
    match @game.round.outcome {
      :open => true
      :untied => @cord().size() == smallest_size
      :called(_) | :miscalled => action is :confirm and old @mode is :confirming_call
    }
  }

  // A confirmed call always brings the verdict.
  claim if action is :ask_to_call and was.outcome is :open { @mode is :confirming_call }
  claim if action is :confirm and old @mode is :confirming_call { @game.round.outcome is not :open }

  // **Starting over always asks first,** in every mode. Any other action withdraws the question.
  claim (@mode is :confirming_restart) == (action is :ask_to_restart)
  claim if action is :ask_to_restart { identical(@game, old @game) and @cursor == old @cursor }

  // Starting over puts the cursor back, is free, and neither brings a verdict nor takes one back.
  claim if is_restart {
    @cursor == @cord().middle()
      and @mode is :playing
      and @notice is none
      and @game.round.outcome == was.outcome
      and @game.score() == (old @game).score()
  }

  // **Starting over never refunds a hint,** or forgets what was paid for.
  claim if is_restart { @game.round.has_same_hints_as(was) }

  // A tangle is left only once it's settled, and from then until it's left, the score stands.
  claim if was.outcome is :open or action is not :next_tangle {
    @game.round.puzzle == was.puzzle and @game.level == old @game.level
  }

  claim if was.outcome is not :open { @game.score() == (old @game).score() }

  // **Starting over never changes which tangles come next.** Only going on to one moves the dealer.
  claim if action is not :next_tangle { @game.deals_like(old @game) }

  // **Opening the help and closing it change nothing in the game.** It opens at its top.
  spec was_reading = old @mode is :reading_help(_)
  claim if action is :toggle_help | :dismiss or (action is :next_tangle and was_reading) {
    identical(@game, old @game) and @cursor == old @cursor
  }

  claim if action is :toggle_help and not was_reading { @mode == :reading_help(0) }

  // Quitting asks first, unless there's nothing to lose. Any other action withdraws the question.
  claim if action is :quit {
    is_untouched = old @game.is_first_round and was.outcome is :open and was.moves.size == 0
    is_final = is_untouched or old @mode is :confirming_quit
    @notice is none and @mode == if is_final { :finished } else { :confirming_quit }
  } else {
    @mode is not :confirming_quit and @mode is not :finished
  }

  // **One press never loses a move, a verdict, a level or a score.**
  claim if @mode is :finished and old @mode is not :confirming_quit {
    was.moves.size == 0
      and was.outcome is :open
      and @game.level == @game.starting_level
      and @game.score() == 0
  }

  @notice = none
  mode = replace(edit @mode, :playing)
  match action {
    :select(axis, way) => @cursor = @cursor.on(@cord().beside(@cursor.line(axis), way))
    :slide(axis, way) => @play(@cord().slide(@cursor.line(axis), way))
    :roll(axis, way) => @play(:roll(axis, way))
    :remove_kink => @remove_kink()
    :undo => @undo()
    :ask_for_hint => @give_hint()
    :ask_to_call => if @game.round.outcome is :open { @mode = :confirming_call }
    :ask_to_restart => @mode = :confirming_restart
    :confirm => match mode {
      :confirming_call => @game.round.call_knot()
      :confirming_restart => @restart()
      else => {}
    }
    :next_tangle => if mode is not :reading_help(_) { @next_tangle() }
    :watch_answer => @watch_answer()
    :toggle_help => if mode is not :reading_help(_) { @mode = :reading_help(0) }
    :quit => @mode = if mode is :confirming_quit or @has_nothing_to_lose() {
      :finished
    } else {
      :confirming_quit
    }
    :dismiss => {}
  }
}

// Whether just this move was made, if it was allowed, and otherwise refused with a notice.
spec fn App.has_tried(self, was: Round, move: Move) -> Bool {
  if was.cord().allows(move) {
    @game.round.moves == was.moves + [move] and @notice is none
  } else {
    @notice == some(:refused(move))
  }
}

// The key that quits is beside those that slide, so one slip mustn't end a game that's under way.
fn App.has_nothing_to_lose(self) -> Bool {
  @game.is_first_round and @game.round.outcome is :open and @game.round.moves.is_empty()
}

fn App.next_tangle(edit self) {
  proved require @mode is :playing

  if @game.advance() { @cursor = @game.round.cord().middle() } else { @notice = :not_settled }
}

fn App.watch_answer(edit self) {
  if @game.round.outcome is :open {
    @notice = :not_settled
  } else {
    @mode = :watching(@game.round.puzzle.moves_back.size, Offset {})
  }
}

// Shows the answer's next move. The player's own cord is left as it is.
pub fn App.step_answer(edit self) {
  claim @game.round == old @game.round and @game.score() == (old @game).score()
  claim @mode == old @mode or @mode is :watching(_, _)

  if @mode is :watching(stage, scroll) and stage > 0 { @mode = :watching(stage - 1, scroll) }
}

pub fn App.scroll_answer(edit self, scroll: Offset) {
  // **Scrolling the replay changes nothing in the game,** and neither ends it nor skips a move.
  claim identical(@game, old @game) and @cursor == old @cursor
  claim @mode == if old @mode is :watching(stage, _) { :watching(stage, scroll) } else { old @mode }

  if @mode is :watching(stage, _) { @mode = :watching(stage, scroll) }
}

pub fn App.scroll_help(edit self, top: Size) {
  claim identical(@game, old @game) and @cursor == old @cursor
  claim @mode == if old @mode is :reading_help(_) { :reading_help(top) } else { old @mode }

  if @mode is :reading_help(_) { @mode = :reading_help(top) }
}

fn App.play(edit self, move: Move) {
  before: Grid = @cord()
  if @game.round.play(move) {
    @cursor = on_same_strands(@cursor, move, before, @game.round.cord())
  } else {
    @notice = :refused(move)
  }
}

fn App.remove_kink(edit self) {
  if @cord().size() == smallest_size {
    @notice = :already_square
  } else {
    @play(:remove_kink(likeliest_kink(@cord(), @cursor)))
  }
}

fn App.undo(edit self) {
  before: Grid = @cord()
  if @game.round.moves.last() is some(move) and @game.round.undo() {
    @cursor = on_same_strands(@cursor, move, before, @game.round.cord())
  } else {
    @notice = :nothing_to_undo
  }
}

fn App.restart(edit self) {
  @game.round.restart()
  @cursor = @game.round.cord().middle()
}

fn App.give_hint(edit self) {
  hint = @game.round.take_hint()
  @cursor = hint.cursor(@cord()) else @cursor
  @notice = :hint(hint)
}
