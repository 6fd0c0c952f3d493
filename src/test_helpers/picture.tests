// Reads the cord back off the screen as a player would, with no help from the board's code.
import extra/tui { Color, Frame }
import ../grid { Axis, Grid, Line }

pub const red = Color.numbered(196)
pub const green = Color.numbered(40)

const corners = "╭╮╰╯┏┓┗┛╔╗╚╝"
const horizontals = "─━═┄┅"
const verticals = "│┃║┆┇"
const doubles = "═║╔╗╚╝"
const dashes = "┄┅┆┇"

type Cell { x: Int, y: Int, glyph: Char, color: Color, is_reversed: Bool }

fn Cell.is_one_of(self, glyphs: Str) -> Bool { glyphs.char_list().has(@glyph) }

fn Cell.position(self, axis: Axis) -> Int {
  if axis is :row { @y } else { @x }
}

// The cells of the cord, and where on the screen its rows and columns are.
pub type Picture { cells: List<Cell>, rows: List<Int>, columns: List<Int> }

pub fn Picture.new(frame: Frame) -> Picture {
  var cells = List<Cell>()
  for y, runs in frame.runs() {
    var x = 0
    for run in runs {
      for glyph in run.text.chars {
        cell = Cell { x, y, glyph, color: run.style.color, is_reversed: run.style.reverse }
        if [corners, horizontals, verticals].any(kind => cell.is_one_of(kind)) { cells.push(cell) }
        x += 1
      }
    }
  }

  turns = cells.filter(cell => cell.is_one_of(corners))
  Picture {
    cells,
    rows: Set.of(turns.map(cell => cell.y)).keys().sorted(),
    columns: Set.of(turns.map(cell => cell.x)).keys().sorted(),
  }
}

fn Picture.line_at(self, cell: Cell, axis: Axis) -> Line {
  positions = if axis is :row { @rows } else { @columns }
  Line { axis, place: positions.find(cell.position(axis)) else panic("a strand is off the grid") }
}

// The row or the column that a cell of the cord belongs to, or both at a corner.
fn Picture.lines_of(self, cell: Cell) -> List<Line> {
  var lines = List<Line>()
  if not cell.is_one_of(verticals) { lines.push(@line_at(cell, :row)) }
  if not cell.is_one_of(horizontals) { lines.push(@line_at(cell, :column)) }
  lines
}

// The lines that this one turns into at its two corners, in order.
pub fn Picture.ends(self, line: Line) -> (Line, Line) {
  turns = @cells.filter(cell => cell.is_one_of(corners) and @lines_of(cell).has(line))
  [first, last] =
    turns.map(cell => @line_at(cell, line.axis.across)) else panic("a line has two corners")
  (first, last)
}

// The color of a strand, away from its corners.
pub fn Picture.color_of(self, line: Line) -> Color {
  (@cells.first_where(cell => @lines_of(cell) == [line]) else panic("it's all corners")).color
}

pub fn Picture.expect_cord(self, cord: Grid) {
  expect @rows.size == cord.size() and @columns.size == cord.size()
  for place in 0..cord.size() {
    line = Line { axis: :row, place }
    (first, last) = @ends(line)
    expect first.place == cord.run(line).low and last.place == cord.run(line).high
  }
}

// Expects these strands to be red and double from end to end, and the rest to be neither.
pub fn Picture.expect_in_the_way(self, strands: [Line]) {
  for cell in @cells {
    is_in_the_way = @lines_of(cell).any(line => strands.has(line))
    expect (cell.color == red) == is_in_the_way and cell.is_one_of(doubles) == is_in_the_way
  }
}

// Expects these strands to be green, and no others. A corner may have either strand's color.
pub fn Picture.expect_kinks(self, strands: [Line]) {
  for cell in @cells {
    if @lines_of(cell).all(line => strands.has(line)) { expect cell.color == green }
    if cell.color == green { expect @lines_of(cell).any(line => strands.has(line)) }
  }
}

// Expects this strand to be dashed and reversed from end to end, and the rest to be neither.
pub fn Picture.expect_marked(self, strand: Line?) {
  for cell in @cells {
    is_marked = @lines_of(cell).any(line => strand == line)
    expect cell.is_reversed == is_marked
    expect cell.is_one_of(dashes) == (is_marked and not cell.is_one_of(corners))
  }
}
