// Draws the cord, as large as it will fit.
import extra/tui { Frame, Style }
import ./grid { Axis, Grid, Line, Offset, Run, Spot, Way }

// What to pick out on the cord. If there's no cursor to follow, `scroll` says where to look.
pub data Marks {
  cursor: Spot? = none,
  in_the_way: List<Line> = [],
  future_kink: Line? = none,
  scroll: Offset = Offset {},
}

// Each has its own lines, so that they differ without color too. At a corner, the later one wins.
// The corners are top left, top right, bottom left and bottom right.
table Weight          | horizontal: Str | vertical: Str | corners: [Str; 4] {
  plain               | "─"             | "│"           | ["╭", "╮", "╰", "╯"]
  selected            | "━"             | "┃"           | ["┏", "┓", "┗", "┛"]
  marked              | "┄"             | "┆"           | ["╭", "╮", "╰", "╯"]
  selected_and_marked | "┅"             | "┇"           | ["┏", "┓", "┗", "┛"]
  blocked             | "═"             | "║"           | ["╔", "╗", "╚", "╝"]
}

type Pen { weight: Weight, style: Style }

pub const cursor_style = Style { color: :numbered(214), bold: true }
pub const kink_style = Style { color: :numbered(40), bold: true }
pub const hint_style = Style { color: :numbered(51), bold: true }
pub const blocked_style = Style { color: :numbered(196), bold: true }

// Dashes alone are easy to miss on a short run.
const marked_style = Style { ..hint_style, reverse: true }

// The cord shades from blue to violet and back along its length, which helps the eye to follow it.
const shades: [u8] = [38, 39, 33, 69, 105, 141, 177, 135, 99, 63, 27, 32]

// Room around the grid for the cursor's arrows.
const side_margin = 2
const top_margin = 1

// Where the rows, or the columns, fall on the screen.
type Scale { first: Int, pitch: Int }

fn Scale.cell(self, place: Int) -> Int { @first + place * @pitch }

// The cells that `count` lines leave over, or below zero, the cells that they lack.
fn spare_room(count: Int, pitch: Int, room: Int) -> Int { room - ((count - 1) * pitch + 1) }

// Centers `count` lines in the room. If they don't fit, scrolls to keep the focus in sight.
fn Scale.fitted(count: Int, pitch: Int, room: Int, margin: Int, focus: Focus) -> Scale {
  require pitch >= 1, focus.in_the_way.all(place => place < count)

  // However little room there is, the strands in the way aren't all out of sight.
  claim if room >= 1 and not focus.in_the_way.is_empty() {
    any place in focus.in_the_way {
      margin <= result.first + place * result.pitch < margin + room
    }
  }

  spare = spare_room(count, pitch, room)
  first = if spare >= 0 { spare / 2 } else { focus.scroll(pitch, room).clamp(spare, 0) }
  Scale { first: margin + first, pitch }
}

// How much of a scroll by `lines` can be made before it meets an edge of the grid.
fn Scale.within_edges(self, count: Int, room: Int, lines: Int) -> Int {
  require @pitch >= 1

  spare = spare_room(count, @pitch, room)
  if spare >= 0 {
    0
  } else {
    lines.clamp(@first.floor_div(@pitch), (@first - spare).ceil_div(@pitch))
  }
}

// With no cursor there's no need for margins, so this room is the whole frame's.
fn Scale.scrolled(self, count: Int, room: Int, lines: Int) -> Scale {
  require @pitch >= 1

  spec start = result.first
  spec end = start + (count - 1) * @pitch
  spec asked = @first - lines * @pitch

  // A grid that fits is all in view. One that doesn't never scrolls a line past its edge, and stops
  // short only if the edge that it's scrolling to is in view.
  claim if (count - 1) * @pitch < room {
    0 <= start and end < room
  } else {
    start < @pitch
      and end >= room - @pitch
      and (start >= asked or start >= 0)
      and (start <= asked or end < room)
  }

  spare = spare_room(count, @pitch, room)
  first = if spare >= 0 {
    @first.clamp(0, spare)
  } else {
    @first - @within_edges(count, room, lines) * @pitch
  }

  Scale { ..self, first }
}

// The rows, or the columns, that the player needs to see.
type Focus { selected: Int, in_the_way: List<Size>, marked: Run? }

fn Focus.new(cord: Grid, marks: Marks, axis: Axis) -> Focus {
  Focus {
    selected: (marks.cursor else cord.middle()).line(axis).place,
    in_the_way: marks.in_the_way.filter(line => line.axis == axis).map(line => line.place),
    marked: marks.future_kink.map(line => {
      if line.axis == axis { Run { low: line.place, high: line.place } } else { cord.run(line) }
    }),
  }
}

// Where the first line has to go to center the selected one. Strands in the way come before that,
// since the player can't scroll to them: the next key takes their highlight away.
fn Focus.scroll(self, pitch: Int, room: Int) -> Int {
  centered = @around_selected(pitch, room)
  (some(low), some(high)) = (@in_the_way.min(), @in_the_way.max()) else return centered
  (from_low, up_to_high) = (-low * pitch, room - 1 - high * pitch)
  if from_low <= up_to_high { return centered.clamp(from_low, up_to_high) }

  // They don't all fit, so show the nearest, and as much as possible of what's between them.
  nearest = @in_the_way.min_by(place => (place - @selected).abs()) else panic("there's a lowest")
  (room / 2 - nearest * pitch).clamp(up_to_high, from_low)
}

// The selected line leaves the center to let a hint's marked run in, but it stays in sight.
fn Focus.around_selected(self, pitch: Int, room: Int) -> Int {
  claim if room >= 1 { 0 <= result + @selected * pitch < room }

  centered = room / 2 - @selected * pitch
  marked = @marked else return centered
  (from_low, up_to_high) = (-marked.low * pitch, room - 1 - marked.high * pitch)
  showing = centered.clamp(min(from_low, up_to_high), max(from_low, up_to_high))
  max(min(showing, room - 1 - @selected * pitch), -@selected * pitch)
}

type Layout { x: Scale, y: Scale }

// A cell is about twice as tall as it's wide. Columns need a cell between them, to show crossings.
fn layout(columns: Int, rows: Int, cord: Grid, marks: Marks) -> Layout {
  size = cord.size()
  width = columns - 2 * side_margin
  height = rows - top_margin
  widest = max((width - 1) / (size - 1), 2)
  row_pitch = max(min((height - 1) / (size - 1), widest / 2), 1)
  column_pitch = min(widest, 2 * row_pitch + 2)
  Layout {
    x: Scale.fitted(size, column_pitch, width, side_margin, Focus(cord, marks, :column)),
    y: Scale.fitted(size, row_pitch, height, top_margin, Focus(cord, marks, :row)),
  }
}

// Scrolls one line further, on a board of this many columns and rows that has no cursor.
pub fn scroll_once(
  columns: Int,
  rows: Int,
  cord: Grid,
  from: Offset,
  axis: Axis,
  way: Way,
) -> Offset {
  at = layout(columns, rows, cord, Marks {})
  (scale, room, lines) = if axis is :row {
    (at.y, rows, from.rows)
  } else {
    (at.x, columns, from.columns)
  }

  // The grid may have shrunk, or the terminal grown, since it was last scrolled.
  shown = scale.within_edges(cord.size(), room, lines)
  next = scale.within_edges(cord.size(), room, if way is :back { shown - 1 } else { shown + 1 })
  if axis is :row { Offset { ..from, rows: next } } else { Offset { ..from, columns: next } }
}

fn pen(cord: Grid, marks: Marks, axis: Axis, index: Size) -> Pen {
  line = Line { axis, place: cord.order(axis).places[index] }
  if marks.in_the_way.has(line) { return Pen { weight: :blocked, style: blocked_style } }

  is_selected = marks.cursor is some(cursor) and cursor.line(axis) == line
  if marks.future_kink == line {
    return Pen {
      weight: if is_selected { :selected_and_marked } else { :marked },
      style: marked_style,
    }
  }

  style = if cord.allows(:remove_kink(line)) {
    kink_style
  } else if is_selected {
    cursor_style
  } else {
    Style { color: :numbered(shades[index * shades.size / cord.size()]) }
  }

  Pen { weight: if is_selected { :selected } else { :plain }, style }
}

pub fn draw(edit frame: Frame, cord: Grid, marks: Marks) {
  size = cord.size()
  var at = layout(frame.columns, frame.rows, cord, marks)
  if marks.cursor is none {
    at.x = at.x.scrolled(size, frame.columns, marks.scroll.columns)
    at.y = at.y.scrolled(size, frame.rows, marks.scroll.rows)
  }

  for row in 0..size {
    for column in 0..size {
      frame.put(at.x.cell(column), at.y.cell(row), "·", Style { dim: true })
    }
  }

  // The columns are drawn after the rows, which puts them on top.
  for index in 0..size {
    draw_row(edit frame, at, cord, index, pen(cord, marks, :row, index))
  }

  for index in 0..size { draw_column(edit frame, at, cord, index, marks) }

  if marks.cursor is some(cursor) {
    frame.put(at.x.cell(cursor.column), max(at.y.first - top_margin, 0), "▼", cursor_style)
    frame.put(max(at.x.first - side_margin, 0), at.y.cell(cursor.row), "▶", cursor_style)
  }
}

fn draw_row(edit frame: Frame, at: Layout, cord: Grid, index: Size, ink: Pen) {
  run = cord.run_at(:row, index)
  strand = ink.weight.horizontal.repeat(run.length() * at.x.pitch)
  frame.put(at.x.cell(run.low), at.y.cell(cord.rows.places[index]), strand, ink.style)
}

// Draws a column's run, and the corners at its ends.
fn draw_column(edit frame: Frame, at: Layout, cord: Grid, index: Size, marks: Marks) {
  column = cord.columns.places[index]
  run = cord.run_at(:column, index)
  ink = pen(cord, marks, :column, index)
  x = at.x.cell(column)
  for y in at.y.cell(run.low) + 1..at.y.cell(run.high) {
    // Where there's room, a gap on each side shows that a row passes underneath.
    if at.x.pitch >= 6 { frame.put(x - 1, y, "   ", Style {}) }
    frame.put(x, y, ink.weight.vertical, ink.style)
  }

  for row in [run.low, run.high] {
    row_index = cord.rows.index_of(row)
    row_ink = pen(cord, marks, :row, row_index)
    corner_ink = if Int(row_ink.weight) > Int(ink.weight) { row_ink } else { ink }
    is_right = cord.run_at(:row, row_index).high == column
    corner = (if row == run.high { 2 } else { 0 }) + (if is_right { 1 } else { 0 })
    frame.put(x, at.y.cell(row), corner_ink.weight.corners[corner], corner_ink.style)
  }
}
