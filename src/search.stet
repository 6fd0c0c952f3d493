// Finds a shortest way to a kink, by trying the ways of one move, then those of two, and so on.
//
// Most ways are skipped, since another that's no longer does the same. One of the shortest is
// always left, and the search takes the first of those, by the places of the lines that it moves.
// So the answer depends only on how the cord is drawn, and after its first move, a new search finds
// the rest of the same way.
import ./dead_end { is_dead_end, never_kinks }
import ./grid { Axis, Grid, Line, Move, Way, smallest_size }
import ./strands { Strand, Strands }

// Up to this size, the search never gives up.
const largest_sure_size = 16

// Beyond that size it gives up after this many steps, which take about a fifth of a second. It
// doesn't go by the clock, so that the same cord always gets the same answer.
const patience = 10_000_000

pub type Finding = way(List<Move>) | dead_end | gave_up

type OutOfSteps {}

type Search {
  strands: Strands,
  max_steps: Int?,
  steps: Int = 0,
  moves_found: List<Move> = [],  // from the kink backward
}

pub fn shortest_way(cord: Grid, max_steps: Int = patience) -> Finding {
  require cord.size() > smallest_size

  claim if result is :dead_end { never_kinks(cord) and cord.size() <= largest_sure_size }
  claim if result is :gave_up { cord.size() > largest_sure_size }

  is_sure = cord.size() <= largest_sure_size
  var search = Search {
    strands: Strands.new(cord),
    max_steps: if is_sure { none } else { max_steps },
  }

  var length = 0
  loop {
    is_found = search.finds_kink(length, List.filled(2 * cord.size(), false), 0) catch _ {
      return :gave_up
    }

    if is_found { return :way(search.moves_found.reversed()) }

    // Hardly any way is longer than this, and at a dead end the tries would go on forever.
    if is_sure and length == cord.size() and is_dead_end(cord) { return :dead_end }
    length += 1
  }
}

// Whether `moves` more will make a kink, given that no fewer will. If not, the strands are left as
// they were. The runs of the strands below `first_run` are known to be too far from being kinks.
//
// A strand is *covered* if the ways that swap it with the one after it have been tried already, at
// an earlier point, and nothing since then has touched that swap. Making it now would lead to the
// same cords again. That keeps moves that have nothing to do with each other from being tried in
// every order.
fn Search.finds_kink(edit self, moves: Int, take covered: List<Bool>, first_run: Strand) -> Bool {
  claim if fails { old @max_steps is not none }
  claim @max_steps == old @max_steps

  @steps += @strands.size
  if @max_steps is some(limit) and @steps > limit { fail OutOfSteps {} }

  run = @first_hopeful_run(first_run, moves) else return false
  if moves == 0 { return true }

  for axis in Axis.all {
    var next = @strands.first(axis)
    for place in 0..@strands.size {
      strand = next
      next = @strands.links[strand].after
      if covered[strand] or @strands.are_hooked(strand, next) { continue }

      covered[strand] = true
      if place + 1 < @strands.size {
        if @finds_by_swap(axis, strand, moves, covered, run) { return true }
        continue
      }

      // A roll is never needed sooner than this: to swap the lines at the two edges, or as the last
      // move, to bring them together as the ends of a kink.
      for (way, way_back) in [(Way.back, Way.on), (Way.on, Way.back)] {
        @strands.roll(axis, way)
        is_found = if moves == 1 {
          @finds_kink(0, copy covered, run)
        } else {
          @finds_by_swap(axis, strand, moves - 1, covered, run)
        }

        if is_found {
          @moves_found.push(:roll(axis, way))
          return true
        }

        @strands.roll(axis, way_back)
      }
    }
  }

  false
}

// Like `finds_kink`, where the first of the moves swaps `strand` with the one after it.
fn Search.finds_by_swap(
  edit self,
  axis: Axis,
  strand: Strand,
  moves: Int,
  covered: [Bool],
  first_run: Strand,
) -> Bool {
  claim if fails { old @max_steps is not none }
  claim @max_steps == old @max_steps

  links = @strands.links[strand]
  still_covered = covered_after(@strands, strand, covered)
  @strands.swap(strand)
  if @finds_kink(moves - 1, still_covered, first_run) {
    @moves_found.push(:swap(Line { axis, place: links.place }))
    return true
  }

  @strands.swap(links.after)
  false
}

// A swap touches the swaps on either side of it, and those of the strands that it hooks or unhooks.
fn covered_after(strands: Strands, first: Strand, covered: [Bool]) -> List<Bool> {
  var still = copy covered
  links = strands.links[first]
  still[links.before] = false
  still[first] = false
  still[links.after] = true  // That would only swap them back.
  for one in links.ends {
    for other in strands.links[links.after].ends {
      if strands.links[one].after == other { still[one] = false }
      if strands.links[other].after == one { still[other] = false }
    }
  }

  still
}

// The rest of this file rules out runs that are too far from being kinks. Each test may say yes in
// doubt, but a wrong no would lose a shortest way.

// How many hooks deep to look for what's in the way. Looking deeper costs more than it saves.
const foresight = 2

// The first strand from `from` on whose run might become a kink within `moves`.
fn Search.first_hopeful_run(edit self, from: Strand, moves: Int) -> Strand? {
  for strand in from..@strands.links.size {
    [one, other] = @strands.links[strand].ends
    if @might_meet(one, other, moves, foresight) { return strand }
  }

  none
}

// Whether two strands might be side by side within `moves`, whichever way around they come
// together.
fn Search.might_meet(edit self, one: Strand, other: Strand, moves: Int, depth: Int) -> Bool {
  @might_close_gap(one, other, moves, depth) or @might_close_gap(other, one, moves, depth)
}

// Each strand in the gap has to leave it by passing one of its sides. So it can't be closed if a
// chain of strands that stay hooked leads from one side to the other.
fn Search.might_close_gap(edit self, from: Strand, to: Strand, moves: Int, depth: Int) -> Bool {
  gap = @strands.gap(from, to)
  if gap > moves { return false }

  var chained: List<Strand> = [from], strand = @strands.links[from].after
  while strand != to {
    if chained.any(link => @stay_hooked(link, strand, moves - 1, moves - gap, depth)) {
      if @stay_hooked(strand, to, moves - 1, moves - gap, depth) { return false }
      chained.push(strand)
    }

    strand = @strands.links[strand].after
  }

  true
}

// Whether two strands are sure to stay hooked through `moves` moves, if no more than `moves_across`
// of those move the lines across them. To unhook them, an end of one has to swap with the other's.
fn Search.stay_hooked(
  edit self,
  one: Strand,
  other: Strand,
  moves: Int,
  moves_across: Int,
  depth: Int,
) -> Bool {
  @steps += 1
  if not @strands.are_hooked(one, other) { return false }

  (my_ends, their_ends) = (@strands.links[one].ends, @strands.links[other].ends)
  for mine in my_ends {
    for theirs in their_ends {
      gap = min(@strands.gap(mine, theirs), @strands.gap(theirs, mine))
      if gap >= moves_across { continue }
      if depth == 0 { return false }
      if @stay_hooked(mine, theirs, moves - 1, moves - 1 - gap, depth - 1) { continue }
      if @might_meet(mine, theirs, moves - 1, depth - 1) { return false }
    }
  }

  true
}
