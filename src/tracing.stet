// Proofs about grids that have the same drawing, whichever corner each is traced from.
import ./grid { Grid, is_corner, starts_at_top_left }

pub spec fn are_drawn_alike(a: Grid, b: Grid) -> Bool {
  a.size() == b.size() and every column in 0..a.size() {
    every row in 0..a.size() { is_corner(a, column, row) == is_corner(b, column, row) }
  }
}

// **Dealt tangles that are drawn alike are the very same grid,** so whatever is worked out from
// one, such as its colors, tells the player no more than its drawing does.
pub proof fn drawing_decides_grid(a: Grid, b: Grid) {
  require are_drawn_alike(a, b), starts_at_top_left(a), starts_at_top_left(b)

  claim a == b

  prove every index in 0..a.size() { agree_at(a, b, index) } by { paths_agree(a, b, index) }
}

spec fn agree_at(a: Grid, b: Grid, index: Int) -> Bool {
  require 0 <= index < a.size(), a.size() == b.size()

  a.columns.places[index] == b.columns.places[index]
    and a.rows.places[index] == b.rows.places[index]
}

// Each line has two corners, so a cord that comes in at one can only leave by the other.
proof fn paths_agree(a: Grid, b: Grid, index: Int) {
  require are_drawn_alike(a, b), starts_at_top_left(a), starts_at_top_left(b)
  require 0 <= index < a.size()

  claim agree_at(a, b, index)

  if index == 0 {
    prove is_corner(b, a.columns.places[0], 0) and is_corner(b, a.columns.places[1], 0)
  } else {
    paths_agree(a, b, index - 1)
    prove is_corner(b, a.columns.places[index], a.rows.places[index - 1])
    prove a.columns.places[index] == b.columns.places[index]
    prove is_corner(b, a.columns.places[index], a.rows.places[index])
  }
}
