// A strand keeps its shade as it moves.

import random
import extra/tui { Color }
import ../grid { Axis, Line }
import ../test_helpers/picture { Picture }
import ../test_helpers/player { Player }
import ../test_helpers/samples { column }

test "a roll carries each column's shade along with its strand" {
  var player = Player.start(1, 20)
  before = Picture(player.look())
  after = Picture(player.press_key(:char('D')))
  shades = List.filled_by(7, place => before.color_of(column(place)))
  expect Set.of(shades).size == 7
  expect List.filled_by(7, place => after.color_of(column(place))) == shades[6..] + shades[..6]
}

test "a strand keeps its shade through any swap or roll" (seed: u64) {
  var player = Player.start(2, seed), rng = random.new(seed)
  var shades = Map<(Axis, Size), Color>()
  for _ in 0..12 {
    picture = Picture(player.press_key(:char("wsadWSAD".char_list()[rng.below(8)])))
    cord = player.app.cord()
    for axis in Axis.all {
      for strand, place in cord.order(axis).places {
        line = Line { axis, place }
        is_picked_out = player.app.cursor.line(axis) == line
          or cord.kinks().has(line)
          or player.app.in_the_way().has(line)
        if is_picked_out { continue }
        expect shades.get_or_insert((axis, strand), picture.color_of(line))
          == picture.color_of(line)
      }
    }
  }
}
