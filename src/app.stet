// The state of the interface, and what the player can do to it. It knows nothing about keys.
import ./cursor { likeliest_kink, on_same_strands }
import ./game { Game }
import ./grid { Axis, Grid, Line, Move, Spot, Way, smallest_size }
import ./hint { Hint }
import ./layout { Offset }
import ./promises

pub type Action =
  | select(Axis, Way)
  | slide(Axis, Way)  // the selected row or column
  | roll(Axis, Way)
  | remove_kink
  | undo
  | ask_for_hint
  | ask_to_call
  | ask_to_restart
  | confirm  // the call or the restart that was just asked for
  | next_tangle
  | watch_answer
  | toggle_help
  | quit
  | dismiss

// Why the last action did nothing, or the hint that it asked for.
pub type Notice = refused(Move) | already_square | nothing_to_undo | not_settled | hint(Hint)

// A mode other than `playing` lasts only until the next action. Scrolling isn't an action, so the
// help and the replay stay open through the arrows that they take for it.
pub type Mode =
  | playing
  | confirming_call
  | confirming_restart
  | confirming_quit
  | finished
  | reading_help(top: Size)                // the first row in view
  | watching(stage: Size, scroll: Offset)  // the puzzle's stages, counting down to its shape

pub type App {
  pub readonly game: Game,
  pub readonly cursor: Spot,
  pub readonly mode: Mode = :playing,
  pub readonly notice: Notice? = none,
}
  // The cursor is always on the grid.
  claim @cursor.row < @game.round.cord().size() and @cursor.column < @game.round.cord().size()

  // The answer is replayed only after the verdict.
  claim if @mode is :watching(stage, _) {
    @game.round.outcome is not :open and stage < @game.round.puzzle.stages.size
  }

pub fn App.new(take game: Game) -> App { App { cursor: game.round.cord().middle(), game } }

pub fn App.cord(self) -> read Grid { @game.round.cord() }

pub fn App.cord_on_show(self) -> read Grid {
  if @mode is :watching(stage, _) { @game.round.puzzle.stages[stage] } else { @cord() }
}

pub fn App.in_the_way(self) -> List<Line> {
  if @notice is some(:refused(move)) { @cord().in_the_way(move) } else { [] }
}

pub fn App.future_kink(self) -> Line? {
  if @notice is some(:hint(:lead(lead))) { lead.future_kink } else { none }
}

pub fn App.act(edit self, action: Action) {
  // Each of these has all that's promised on its subject.
  claim promises.moving(old self, action, self)
  claim promises.refusals(old self, self)
  claim promises.undo(old self, action, self)
  claim promises.hints(old self, action, self)
  claim promises.verdict(old self, action, self)
  claim promises.starting_over(old self, action, self)
  claim promises.help(old self, action, self)
  claim promises.quitting(old self, action, self)

  @notice = none
  mode = replace(edit @mode, :playing)
  match action {
    :select(axis, way) => @cursor = @cursor.on(@cord().beside(@cursor.line(axis), way))
    :slide(axis, way) => @play(@cord().slide(@cursor.line(axis), way))
    :roll(axis, way) => @play(:roll(axis, way))
    :remove_kink => @remove_kink()
    :undo => @undo()
    :ask_for_hint => @give_hint()
    :ask_to_call => if @game.round.outcome is :open { @mode = :confirming_call }
    :ask_to_restart => @mode = :confirming_restart
    :confirm => match mode {
      :confirming_call => @game.round.call_knot()
      :confirming_restart => @restart()
      else => {}
    }
    :next_tangle => if mode is not :reading_help(_) { @next_tangle() }
    :watch_answer => @watch_answer()
    :toggle_help => if mode is not :reading_help(_) { @mode = :reading_help(0) }
    :quit => @mode = if mode is :confirming_quit or @has_nothing_to_lose() {
      :finished
    } else {
      :confirming_quit
    }
    :dismiss => {}
  }
}

// The key that quits is beside those that slide, so one slip mustn't end a game that's under way.
fn App.has_nothing_to_lose(self) -> Bool {
  @game.is_first_round and @game.round.outcome is :open and @game.round.moves.is_empty()
}

fn App.next_tangle(edit self) {
  proved require @mode is :playing

  if @game.advance() { @cursor = @game.round.cord().middle() } else { @notice = :not_settled }
}

fn App.watch_answer(edit self) {
  if @game.round.outcome is :open {
    @notice = :not_settled
  } else {
    @mode = :watching(@game.round.puzzle.moves_back.size, Offset {})
  }
}

// Shows the answer's next move. The player's own cord is left as it is.
pub fn App.step_answer(edit self) {
  claim @game.round == old @game.round and @game.score() == (old @game).score()
  claim @mode == old @mode or @mode is :watching(_, _)

  if @mode is :watching(stage, scroll) and stage > 0 { @mode = :watching(stage - 1, scroll) }
}

pub fn App.scroll_answer(edit self, scroll: Offset) {
  // **Scrolling the replay changes nothing in the game,** and neither ends it nor skips a move.
  claim identical(@game, old @game) and @cursor == old @cursor
  claim @mode == if old @mode is :watching(stage, _) { :watching(stage, scroll) } else { old @mode }

  if @mode is :watching(stage, _) { @mode = :watching(stage, scroll) }
}

pub fn App.scroll_help(edit self, top: Size) {
  claim identical(@game, old @game) and @cursor == old @cursor
  claim @mode == if old @mode is :reading_help(_) { :reading_help(top) } else { old @mode }

  if @mode is :reading_help(_) { @mode = :reading_help(top) }
}

fn App.play(edit self, move: Move) {
  before: Grid = @cord()
  if @game.round.play(move) {
    @cursor = on_same_strands(@cursor, move, before, @game.round.cord())
  } else {
    @notice = :refused(move)
  }
}

fn App.remove_kink(edit self) {
  if @cord().size() == smallest_size {
    @notice = :already_square
  } else {
    @play(:remove_kink(likeliest_kink(@cord(), @cursor)))
  }
}

fn App.undo(edit self) {
  before: Grid = @cord()
  if @game.round.moves.last() is some(move) and @game.round.undo() {
    @cursor = on_same_strands(@cursor, move, before, @game.round.cord())
  } else {
    @notice = :nothing_to_undo
  }
}

fn App.restart(edit self) {
  @game.round.restart()
  @cursor = @game.round.cord().middle()
}

fn App.give_hint(edit self) {
  hint = @game.round.take_hint()
  @cursor = hint.cursor(@cord()) else @cursor
  @notice = :hint(hint)
}
