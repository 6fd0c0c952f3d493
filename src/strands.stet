// A working copy of a cord, for a search that makes and takes back millions of swaps and rolls.
import ./grid { Axis, Grid, Line, Way, smallest_size }

// A row or a column, wherever it has slid to. The rows are numbered from the top as they lay at
// first, and then the columns from the left. So cords that are drawn alike are numbered alike.
pub type Strand = Size

// Opposite edges count as neighbors, so a roll changes only `place`.
pub data Links { place: Size, before: Strand, after: Strand, ends: [Strand; 2] }

pub type Strands { pub readonly size: Size, pub readonly links: List<Links> }

pub fn Strands.new(cord: Grid) -> Strands {
  require cord.size() > smallest_size

  size = cord.size()
  var links = List<Links>()
  for axis in Axis.all {
    (own, across) = (Int(axis) * size, Int(axis.across) * size)
    for place in 0..size {
      line = Line { axis, place }
      run = cord.run(line)
      links.push(Links {
        place,
        before: own + cord.beside(line, :back).place,
        after: own + cord.beside(line, :on).place,
        ends: [across + run.low, across + run.high],
      })
    }
  }

  Strands { size, links }
}

fn Strands.lowest(self, axis: Axis) -> Strand { Int(axis) * @size }

// The top row, or the leftmost column.
pub fn Strands.first(self, axis: Axis) -> Strand {
  own = @lowest(axis)
  own + (@links[own..].find_where(links => links.place == 0) else panic("one line is first"))
}

// The fewest moves that could bring `to` just after `from`: a swap for each strand on the way from
// one on to the other, and a roll if the grid's edge is on that way.
pub fn Strands.gap(self, from: Strand, to: Strand) -> Int {
  between = @links[to].place - @links[from].place - 1
  if between >= 0 { between } else { between + @size + 1 }
}

// Whether the runs of two rows, or of two columns, interleave.
pub fn Strands.are_hooked(self, one: Strand, other: Strand) -> Bool {
  (mine, theirs) = (@links[one].ends, @links[other].ends)
  (a, b) = (@links[mine[0]].place, @links[mine[1]].place)
  (c, d) = (@links[theirs[0]].place, @links[theirs[1]].place)
  (a - c) * (b - c) * (a - d) * (b - d) < 0
}

// Exchanges a strand with the one after it.
pub fn Strands.swap(edit self, first: Strand) {
  Links { place, before, after: second, .. } = @links[first]
  after = @links[second].after
  @links[before].after = second
  @links[second] = Links { ..@links[second], place, before, after: first }
  @links[first] = Links { ..@links[first], place: place + 1, before: second, after }
  @links[after].before = first
}

pub fn Strands.roll(edit self, axis: Axis, way: Way) {
  (own, last) = (@lowest(axis), @size - 1)
  for edit links in @links[own..own + @size] {
    links.place = match way {
      :back => if links.place == 0 { last } else { links.place - 1 }
      :on => if links.place == last { 0 } else { links.place + 1 }
    }
  }
}
