// The page that explains the game. It fits a terminal of 80 by 24.
import extra/term_ui as ui

const rules = """
  Shrink the cord to a plain square, or decide that it can't be done and call
  it a knot. No move ever passes the cord through itself.

  arrows   Select a row and a column.
  w s a d  Slide the selected row up or down, or the column left or right.
           It swaps with its neighbor, unless their runs hook each other:

               ╭───────────╮       ╭───╮               ╭───────╮
                   ╭───╮                   ╭───╮           ╭───│───╮
                nested: yes         clear: yes          hooked: no

  W S A D  Roll the grid, which carries one edge around to the other side.
  space    Remove the nearest kink, which is a run just one step long.
  u        Undo a move, at any time.
  k        Call it a knot. A wrong call costs points, and can't be undone.

  A plain loop can always be shrunk further, but a knot gets stuck.
  """

pub fn show() {
  ui.panel("How to play", height: :fill, () => ui.text(rules))
  ui.label("Press Esc to go back.", align: :center)
}
