// The slow model that the search and the hints are compared with. It shares no code with them.
import ../grid { Axis, Grid, Line, Move }

// Every swap and roll that's allowed.
pub fn shifts(cord: Grid) -> List<Move> {
  var moves = List<Move>()
  for axis in Axis.all {
    moves += [:roll(axis, :back), :roll(axis, :on)]
    for place in 0..cord.size() { moves.push(:swap(Line { axis, place })) }
  }

  moves.filter(move => cord.allows(move))
}

// How many moves away a kink is, found by making every move from every cord.
pub fn distance_to_kink(start: Grid) -> Int? {
  var seen = Set.of([start]), cords: List<Grid> = [start], distance = 0
  while not cords.is_empty() {
    if cords.any(cord => not cord.kinks().is_empty()) { return distance }
    var further = List<Grid>()
    for cord in cords {
      for move in shifts(cord) {
        next = cord.after(move)
        if seen.add(next) { further.push(next) }
      }
    }

    cords = further
    distance += 1
  }

  none
}
