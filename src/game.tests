import ./grid { Grid }
import ./test_helpers/samples { game_with, scrambled }

// As if a long game had been played up to here. Only this file may write these fields.
pub fn skip_ahead(edit game: Game, level: Level, points: Int) {
  (game.level, game.earlier_points, game.is_first_round) = (level, points, false)
}

test "a tangle can't be skipped" {
  var game = Game.new(1, 1)
  expect not game.advance() and game.round == Game.new(1, 1).round
}

test "tangles get bigger with each win, and the points add up" {
  var game = Game.new(1, u64(each(1, 2))), total = 0
  for size in 7..12 {
    expect game.round.cord().size() == size
    for move in game.round.puzzle.moves_back.reversed() { expect game.round.play(move) }
    if game.round.puzzle.shape.is_knot() { game.round.call_knot() }
    total += game.round.points()
    expect game.round.is_won() and game.advance() and game.score() == total
  }
}

test "a wrong call costs points, and the next tangle is the same size" {
  var game = game_with(scrambled(:plain_loop))
  game.round.call_knot()
  expect game.advance() and game.score() == -70 and game.round.cord().size() == 7
}

test "a tangle whose answer has been given away isn't dealt again" {
  var game = Game.new(1, 1), seen = List<Grid>()
  for _ in 0..4 {
    expect not seen.has(game.round.cord())
    seen.push(game.round.cord())

    // A wrong call keeps the size as it is.
    game.round = Round.new(scrambled(:plain_loop))
    game.round.call_knot()
    expect game.advance()
  }
}

test "each seed deals the drawings that it always has" {
  var digest = 0
  for level in [1, 2, 4, 10] {
    for seed in 1..=10 {
      var game = Game.new(level, u64(seed))
      for _ in 0..2 {
        for run in game.round.cord().drawing() {
          digest = (digest * 1000 + run.low * 20 + run.high) % 1_000_000_007
        }

        game.round.call_knot()
        expect game.advance()
      }
    }
  }

  expect digest == 260_968_422
}
