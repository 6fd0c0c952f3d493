// What each key does.
import extra/term_ui as ui
import extra/tui { Key }
import ./app { Action, App, Mode }
import ./grid { Axis, Way }

// An arrow selects the next line, unless the screen takes it for scrolling.
pub const arrow_keys: List<(Key, Axis, Way)> = [
  (:up, :row, :back),
  (:down, :row, :on),
  (:left, :column, :back),
  (:right, :column, :on),
]

// The help and the replay handle these arrows themselves, since how far they scroll depends on
// their size.
table scrolls(mode: Mode, axis: Axis) -> Bool {
  :reading_help(_) | :row => true
  :watching(_, _)  | _    => true
  _                | _    => false
}

// The other keys, which ask for the same action on every screen.
pub const bindings: List<(Key, Action)> = [
  (:char('w'), :slide(:row, :back)),
  (:char('s'), :slide(:row, :on)),
  (:char('a'), :slide(:column, :back)),
  (:char('d'), :slide(:column, :on)),
  (:char('W'), :roll(:row, :back)),
  (:char('S'), :roll(:row, :on)),
  (:char('A'), :roll(:column, :back)),
  (:char('D'), :roll(:column, :on)),
  (:char(' '), :remove_kink),
  (:char('u'), :undo),
  (:backspace, :undo),
  (:char('h'), :ask_for_hint),
  (:char('k'), :ask_to_call),
  (:char('r'), :ask_to_restart),
  (:char('y'), :confirm),
  (:char('n'), :dismiss),
  (:escape, :dismiss),
  (:enter, :next_tangle),
  (:char('v'), :watch_answer),
  (:char('?'), :toggle_help),
  (:char('q'), :quit),
]

// Acts on the key that was just pressed, if there is one.
pub fn handle(edit app: App) {
  for (key, axis, way) in arrow_keys {
    if not scrolls(app.mode, axis) and ui.is_pressed(key) { app.act(:select(axis, way)) }
  }

  for (key, action) in bindings {
    if ui.is_pressed(key) { app.act(action) }
  }

  // Some terminals send this for Backspace.
  if ui.is_pressed(:char('h'), mods: :ctrl) { app.act(:undo) }
}
