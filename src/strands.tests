import ./grid { Move }
import ./test_helpers/samples { SmallSize, any_grid, trefoil }

fn Strands.in_order(self, axis: Axis) -> List<Strand> {
  var order: List<Strand> = [@first(axis)]
  for place in 1..@size { order.push(@links[order[place - 1]].after) }
  order
}

fn Strands.expect_cord(self, cord: Grid) {
  for axis in Axis.all {
    order = @in_order(axis)
    for place, strand in order {
      (links, line) = (@links[strand], Line { axis, place })
      expect links.place == place and @links[links.after].before == strand
      expect links.ends.map(end => @links[end].place).sorted()
        == [cord.run(line).low, cord.run(line).high]
      if place + 1 < @size {
        expect @are_hooked(strand, links.after) != cord.allows(:swap(line))
      }
    }
  }
}

test "the strands keep step with the grid" (
  size: SmallSize,
  seed: u64,
  slides: List<(Axis, u8, Way)>,
) {
  if size == 2 { return }  // The square is never searched.
  var cord = any_grid(size, seed)
  var strands = Strands.new(cord)
  for (axis, choice, way) in slides.first_items(30) {
    move: Move = cord.slide(Line { axis, place: Int(choice) % size }, way)
    if not cord.allows(move) { continue }
    cord = cord.after(move)
    if move is :swap(line) {
      strands.swap(strands.in_order(axis)[line.place])
    } else {
      strands.roll(axis, way)
    }

    strands.expect_cord(cord)
  }
}

test "a gap counts the strands on the way, and the edge" {
  strands = Strands.new(trefoil())
  expect strands.gap(1, 2) == 0 and strands.gap(0, 4) == 3
  expect strands.gap(4, 0) == 1 and strands.gap(2, 1) == 4
}
