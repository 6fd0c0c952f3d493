// Draws the cord, as large as it will fit.
import extra/tui { Frame, Style }
import ./grid { Axis, Grid, Line, Run, Spot }
import ./layout { Focus, Layout, Offset, side_margin, top_margin }

// What to pick out on the cord in play.
pub data Marks { cursor: Spot, in_the_way: List<Line> = [], future_kink: Line? = none }

// Each has its own lines, so that they differ without color too. At a corner, the later one wins.
// The corners are top left, top right, bottom left and bottom right.
table Weight          | horizontal: Str | vertical: Str | corners: [Str; 4] {
  plain               | "─"             | "│"           | ["╭", "╮", "╰", "╯"]
  selected            | "━"             | "┃"           | ["┏", "┓", "┗", "┛"]
  marked              | "┄"             | "┆"           | ["╭", "╮", "╰", "╯"]
  selected_and_marked | "┅"             | "┇"           | ["┏", "┓", "┗", "┛"]
  blocked             | "═"             | "║"           | ["╔", "╗", "╚", "╝"]
}

type Pen { weight: Weight, style: Style }

pub const cursor_style = Style { color: :numbered(214), bold: true }
pub const kink_style = Style { color: :numbered(40), bold: true }
pub const hint_style = Style { color: :numbered(51), bold: true }
pub const blocked_style = Style { color: :numbered(196), bold: true }

// Dashes alone are easy to miss on a short run.
const marked_style = Style { ..hint_style, reverse: true }

// The cord shades from blue to violet and back along its length, which helps the eye to follow it.
const shades: [u8] = [38, 39, 33, 69, 105, 141, 177, 135, 99, 63, 27, 32]

// Draws the cord in play, scrolled to its marks.
pub fn draw_in_play(edit frame: Frame, cord: Grid, marks: Marks) {
  (across, down) = (marks.focus(cord, :column), marks.focus(cord, :row))
  at = Layout.following(frame.columns, frame.rows, cord.size(), across, down)
  draw_cord(edit frame, at, cord, marks)
  frame.put(at.x.cell(marks.cursor.column), max(at.y.first - top_margin, 0), "▼", cursor_style)
  frame.put(max(at.x.first - side_margin, 0), at.y.cell(marks.cursor.row), "▶", cursor_style)
}

// Draws a stage of the replay, which has no cursor or other marks.
pub fn draw_replay(edit frame: Frame, cord: Grid, scroll: Offset) {
  draw_cord(edit frame, Layout.scrolled(frame.columns, frame.rows, cord.size(), scroll), cord, none)
}

fn Marks.focus(self, cord: Grid, axis: Axis) -> Focus {
  Focus {
    selected: @cursor.line(axis).place,
    in_the_way: @in_the_way.filter(line => line.axis == axis).map(line => line.place),
    marked: @future_kink.map(line => {
      if line.axis == axis { Run { low: line.place, high: line.place } } else { cord.run(line) }
    }),
  }
}

fn draw_cord(edit frame: Frame, at: Layout, cord: Grid, marks: read Marks?) {
  size = cord.size()
  for row in 0..size {
    for column in 0..size {
      frame.put(at.x.cell(column), at.y.cell(row), "·", Style { dim: true })
    }
  }

  // The columns are drawn after the rows, which puts them on top.
  for index in 0..size {
    draw_row(edit frame, at, cord, index, pen(cord, marks, :row, index))
  }

  for index in 0..size { draw_column(edit frame, at, cord, index, marks) }
}

fn draw_row(edit frame: Frame, at: Layout, cord: Grid, index: Size, ink: Pen) {
  run = cord.run_at(:row, index)
  strand = ink.weight.horizontal.repeat(run.length() * at.x.pitch)
  frame.put(at.x.cell(run.low), at.y.cell(cord.rows.places[index]), strand, ink.style)
}

// Draws a column's run, and the corners at its ends.
fn draw_column(edit frame: Frame, at: Layout, cord: Grid, index: Size, marks: read Marks?) {
  column = cord.columns.places[index]
  run = cord.run_at(:column, index)
  ink = pen(cord, marks, :column, index)
  x = at.x.cell(column)
  for y in at.y.cell(run.low) + 1..at.y.cell(run.high) {
    // Where there's room, a gap on each side shows that a row passes underneath.
    if at.x.pitch >= 6 { frame.put(x - 1, y, "   ", Style {}) }
    frame.put(x, y, ink.weight.vertical, ink.style)
  }

  for row in [run.low, run.high] {
    row_index = cord.rows.index_of(row)
    row_ink = pen(cord, marks, :row, row_index)
    corner_ink = if Int(row_ink.weight) > Int(ink.weight) { row_ink } else { ink }
    is_right = cord.run_at(:row, row_index).high == column
    corner = (if row == run.high { 2 } else { 0 }) + (if is_right { 1 } else { 0 })
    frame.put(x, at.y.cell(row), corner_ink.weight.corners[corner], corner_ink.style)
  }
}

fn pen(cord: Grid, marks: read Marks?, axis: Axis, index: Size) -> Pen {
  line = Line { axis, place: cord.order(axis).places[index] }
  is_kink = cord.allows(:remove_kink(line))
  if marks is some(shown) {
    if shown.in_the_way.has(line) { return Pen { weight: :blocked, style: blocked_style } }

    is_selected = shown.cursor.line(axis) == line
    if shown.future_kink == line {
      return Pen {
        weight: if is_selected { :selected_and_marked } else { :marked },
        style: marked_style,
      }
    }

    if is_selected {
      return Pen { weight: :selected, style: if is_kink { kink_style } else { cursor_style } }
    }
  }

  shade = Style { color: :numbered(shades[index * shades.size / cord.size()]) }
  Pen { weight: :plain, style: if is_kink { kink_style } else { shade } }
}
