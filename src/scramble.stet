// Deals puzzles. This module only chooses twists that look good, and `Puzzle` decides which are
// legal, so nothing here can make a verdict false.
import random { Rng }
import ./grid { Axis, Grid, Line, Run, Way, starts_at_top_left }
import ./puzzle { Puzzle, Twist, twisted }
import ./shape { Shape }

// How many random flurries are compared for each one that's kept.
const tries = 40

// How many times the cord is stirred after each kink is added, and again at the end.
const stirs = 3

// A tangle is at least this many lines larger than its shape, which would otherwise show.
const disguise = 2

// In a small grid, stirring often gets stuck short of its goal, and at different counts of
// crossings for loops and for knots. Beyond this size, they miss it in the same way.
const largest_cramped_size = 12

// The smallest tangle that could be either a loop or a knot.
pub type TangleSize = Size where it >= 7

// Half of the puzzles are plain loops.
pub fn deal(size: TangleSize, edit rng: Rng) -> Puzzle {
  // A small tangle's count of crossings depends on its size alone, and so not on its answer.
  claim if size <= largest_cramped_size { result.tangle().crossing_count() == crossings_for(size) }
  claim starts_at_top_left(result.tangle())

  knots = Shape.all.filter(shape => shape.is_knot() and shape.grid().size() + disguise <= size)
  knot = rng.choice(knots) else panic("a trefoil always fits")
  shape = if rng.chance(0.5) { knot } else { :plain_loop }

  // Most scrambles will do. Each try keeps the shape, or the easier ones would come more often.
  loop {
    puzzle = scramble(shape, size, edit rng).retraced()
    if size > largest_cramped_size or puzzle.tangle().crossing_count() == crossings_for(size) {
      return puzzle
    }
  }
}

pub fn scramble(shape: Shape, size: TangleSize, edit rng: Rng) -> Puzzle {
  claim result.shape == shape and result.tangle().size() >= size

  var puzzle = Puzzle.new(shape)
  while puzzle.tangle().size() < size {
    // Stirring at every size keeps one removed kink from unraveling all the rest.
    improve(edit puzzle, :grow, edit rng)
    for _ in 0..stirs { improve(edit puzzle, :stir, edit rng) }
  }

  for _ in 0..stirs { improve(edit puzzle, :stir, edit rng) }

  puzzle
}

type Goal = grow | stir

// A few twists in a row, and where they lead.
type Flurry { cord: Grid, twists: List<Twist> = [] }

// Makes the best of several flurries. A stir is only made if it helps.
fn improve(edit puzzle: Puzzle, goal: Goal, edit rng: Rng) {
  claim puzzle.shape == old puzzle.shape
  claim puzzle.tangle().size() >= (old puzzle).tangle().size()

  var flurries = List<Flurry>()
  if goal is :stir { flurries.push(Flurry { cord: puzzle.tangle() }) }
  for _ in 0..tries {
    flurries.push(random_flurry(puzzle.tangle(), goal, edit rng))
  }

  best = flurries.min_by(flurry => (dullness(flurry.cord), flurry.twists.size))
    else panic("there's always a flurry")
  for twist in best.twists {
    if not puzzle.twist(twist) { panic("a flurry has only legal twists") }
  }
}

// Loops and knots aim for the same number, so that counting doesn't give the verdict away.
fn crossings_for(size: Size) -> Int { size * size / 6 }

// A good tangle keeps its kinks hidden, and has the right number of crossings for its size.
fn dullness(cord: Grid) -> Int {
  size = cord.size()
  var total = (cord.crossing_count() - crossings_for(size)).abs()
  for axis in Axis.all {
    for index in 0..size { total += giveaway(cord, axis, cord.run_at(axis, index)) }
  }

  total
}

// How plainly this run is a kink: as it stands, after a roll, or after one swap.
fn giveaway(cord: Grid, axis: Axis, run: Run) -> Int {
  if run.length() == 1 { return 8 }
  if run.length() == cord.size() - 1 { return 5 }

  end = Line { axis: axis.across, place: run.low }
  if run.length() == 2 and (cord.allows(:swap(end)) or cord.allows(:swap(end.next()))) {
    2
  } else {
    0
  }
}

fn random_flurry(cord: Grid, goal: Goal, edit rng: Rng) -> Flurry {
  var flurry = Flurry { cord }
  if goal is :grow {
    // Pulling the new kink's ends apart hides it.
    line = random_line(cord.size() + 1, edit rng)
    _ = flurry.add(:add_kink(line, rng.below(cord.size()), random_way(edit rng)))
    kink = flurry.cord.run(line)
    flurry.drag(Line { axis: line.axis.across, place: kink.low }, :back, rng.below(3))
    flurry.drag(Line { axis: line.axis.across, place: kink.high }, :on, rng.below(3))
  }

  for _ in 0..rng.between(1, 3) {
    line = random_line(flurry.cord.size(), edit rng)
    flurry.drag(line, random_way(edit rng), rng.between(1, 3))
  }

  flurry
}

fn random_line(size: Size, edit rng: Rng) -> Line {
  Line { axis: if rng.chance(0.5) { :row } else { :column }, place: rng.below(size) }
}

fn random_way(edit rng: Rng) -> Way {
  if rng.chance(0.5) { :back } else { :on }
}

fn Flurry.add(edit self, twist: Twist) -> Bool {
  (cord, _) = twisted(@cord, twist) else return false
  @cord = cord
  @twists.push(twist)
  true
}

// Slides a line as far as it will go, up to `distance`.
fn Flurry.drag(edit self, start: Line, way: Way, distance: Int) {
  var line = start
  for _ in 0..distance {
    twist: Twist = match @cord.slide(line, way) {
      :swap(first) => :swap(first)
      else => :roll(line.axis, way)
    }

    if not @add(twist) { return }
    line = @cord.beside(line, way)
  }
}
