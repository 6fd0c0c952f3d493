// Where the grid falls on the board. One that doesn't fit either follows the cursor, or in the
// replay, is scrolled by the player.
import ./grid { Axis, Run, Way }

// Room around the grid for the cursor's arrows.
pub const side_margin = 2
pub const top_margin = 1

// Where the rows, or the columns, fall on the screen.
pub data Scale { first: Int, pitch: Int }

pub fn Scale.cell(self, place: Int) -> Int { @first + place * @pitch }

pub data Layout { x: Scale, y: Scale }

// The grid's `count` rows, or columns, `pitch` cells apart, and the board that they have to go on.
// That's `room` cells between its margins, and `whole_room` with them.
type Extent { count: Int, pitch: Int, margin: Int, room: Int, whole_room: Int } where pitch >= 1

// A cell is about twice as tall as it's wide. Columns need a cell between them, to show crossings.
fn extents(columns: Int, rows: Int, count: Int) -> (Extent, Extent) {
  width = columns - 2 * side_margin
  height = rows - top_margin
  widest = max((width - 1) / (count - 1), 2)
  row_pitch = max(min((height - 1) / (count - 1), widest / 2), 1)
  column_pitch = min(widest, 2 * row_pitch + 2)
  (
    Extent { count, pitch: column_pitch, margin: side_margin, room: width, whole_room: columns },
    Extent { count, pitch: row_pitch, margin: top_margin, room: height, whole_room: rows },
  )
}

// The cells from the first line to the last.
fn Extent.length(self) -> Int { (@count - 1) * @pitch + 1 }

// The first line's cell. Lines that fit between the margins are centered there. Otherwise they fill
// that room, and start as near as they can to `wanted` cells into it.
fn Extent.first_cell(self, wanted: Int) -> Int {
  spare = @room - @length()
  @margin + if spare >= 0 { spare / 2 } else { wanted.clamp(spare, 0) }
}

// The rows, or the columns, that the player needs to see.
pub data Focus { selected: Int, in_the_way: List<Size>, marked: Run? }

// Lays out a grid of this size in play, with the columns in `across` and the rows in `down` in
// sight.
pub fn Layout.following(columns: Int, rows: Int, size: Int, across: Focus, down: Focus) -> Layout {
  (x, y) = extents(columns, rows, size)
  Layout { x: x.following(across), y: y.following(down) }
}

fn Extent.following(self, focus: Focus) -> Scale {
  require focus.in_the_way.all(place => place < @count)

  // However little room there is, the strands in the way aren't all out of sight.
  claim if @room >= 1 and not focus.in_the_way.is_empty() {
    any place in focus.in_the_way {
      @margin <= result.first + place * result.pitch < @margin + @room
    }
  }

  Scale { first: @first_cell(focus.scroll(@pitch, @room)), pitch: @pitch }
}

// Where the first line has to go to center the selected one. Strands in the way come before that,
// since the player can't scroll to them: the next key takes their highlight away.
fn Focus.scroll(self, pitch: Int, room: Int) -> Int {
  centered = @around_selected(pitch, room)
  (some(low), some(high)) = (@in_the_way.min(), @in_the_way.max()) else return centered
  (from_low, up_to_high) = (-low * pitch, room - 1 - high * pitch)
  if from_low <= up_to_high { return centered.clamp(from_low, up_to_high) }

  // They don't all fit, so show the nearest, and as much as possible of what's between them.
  nearest = @in_the_way.min_by(place => (place - @selected).abs()) else panic("there's a lowest")
  (room / 2 - nearest * pitch).clamp(up_to_high, from_low)
}

// The selected line leaves the center to let a hint's marked run in, but it stays in sight.
fn Focus.around_selected(self, pitch: Int, room: Int) -> Int {
  claim if room >= 1 { 0 <= result + @selected * pitch < room }

  centered = room / 2 - @selected * pitch
  marked = @marked else return centered
  (from_low, up_to_high) = (-marked.low * pitch, room - 1 - marked.high * pitch)
  showing = centered.clamp(min(from_low, up_to_high), max(from_low, up_to_high))
  max(min(showing, room - 1 - @selected * pitch), -@selected * pitch)
}

// How far the replay is scrolled from the grid's middle: columns to the right, and rows down.
pub data Offset { columns: Int = 0, rows: Int = 0 }

// Lays out a grid of this size for the replay. That has no cursor, so it may use the margins too.
pub fn Layout.scrolled(columns: Int, rows: Int, size: Int, scroll: Offset) -> Layout {
  (x, y) = extents(columns, rows, size)
  Layout { x: x.scrolled(scroll.columns), y: y.scrolled(scroll.rows) }
}

fn Extent.scrolled(self, lines: Int) -> Scale {
  spec start = result.first
  spec end = start + (@count - 1) * @pitch
  spec asked = @unscrolled() - lines * @pitch

  // A grid that fits is all in view. One that doesn't never scrolls a line past its edge, and stops
  // short only if the edge that it's scrolling to is in view.
  claim if (@count - 1) * @pitch < @whole_room {
    0 <= start and end < @whole_room
  } else {
    start < @pitch
      and end >= @whole_room - @pitch
      and (start >= asked or start >= 0)
      and (start <= asked or end < @whole_room)
  }

  spare = @whole_room - @length()
  first = if spare >= 0 {
    @unscrolled().clamp(0, spare)
  } else {
    @unscrolled() - @within_edges(lines) * @pitch
  }

  Scale { first, pitch: @pitch }
}

// The first line's cell when the replay opens, on the middle line.
fn Extent.unscrolled(self) -> Int { @first_cell(@room / 2 - @count / 2 * @pitch) }

// How much of a scroll by `lines` can be made before it meets an edge of the grid.
fn Extent.within_edges(self, lines: Int) -> Int {
  (first, spare) = (@unscrolled(), @whole_room - @length())
  if spare >= 0 {
    0
  } else {
    lines.clamp(first.floor_div(@pitch), (first - spare).ceil_div(@pitch))
  }
}

// Scrolls one line further, for a grid of this size on a board of this many columns and rows.
pub fn Offset.stepped(self, axis: Axis, way: Way, columns: Int, rows: Int, size: Int) -> Offset {
  (x, y) = extents(columns, rows, size)
  match axis {
    :row => Offset { ..self, rows: y.stepped(@rows, way) }
    :column => Offset { ..self, columns: x.stepped(@columns, way) }
  }
}

fn Extent.stepped(self, lines: Int, way: Way) -> Int {
  // The grid may have shrunk, or the terminal grown, since it was last scrolled.
  shown = @within_edges(lines)
  @within_edges(if way is :back { shown - 1 } else { shown + 1 })
}
