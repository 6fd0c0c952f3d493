// Until the verdict, the screen shows nothing of the answer but the tangle itself.

import random
import extra/tui { Key }
import ../game { Game, Level }
import ../grid { Run }
import ../puzzle { Puzzle, with_answer_of }
import ../shape { Shape }
import ../test_helpers/player { Player, game_keys, named_key }
import ../test_helpers/samples { scrambled }

// Two players at the same tangle, who are to be given different answers.
type Twins { first: Player, second: Player }

fn Twins.new(puzzle: Puzzle, other: Puzzle) -> Twins {
  var twins = Twins { first: Player.new(puzzle), second: Player.new(with_answer_of(puzzle, other)) }
  twins.compare()
  twins
}

// Two players who give different seeds.
fn Twins.start(level: Level, seed: u64, other_seed: u64) -> Twins {
  var twins = Twins { first: Player.start(level, seed), second: Player.start(level, other_seed) }
  twins.compare()
  twins
}

fn Twins.is_playing(self) -> Bool {
  @first.app.game.round.outcome is :open and not @first.session.has_quit()
}

// Until the verdict, every cell has to have the same text and style, now and a while later.
fn Twins.compare(edit self) {
  for wait in [0s, 10s] {
    @first.session.advance(wait)
    @second.session.advance(wait)
    (first, second) = (@first.look(), @second.look())
    if @first.app.game.round.outcome is :open { expect first.runs() == second.runs() }
    expect @first.session.has_quit() == @second.session.has_quit()
  }
}

fn Twins.press_key(edit self, key: Key) {
  @first.session.send_event(:key(key, :plain))
  @second.session.send_event(:key(key, :plain))
  @compare()
}

fn Twins.press(edit self, keys: Str) {
  @first.session.send_keys(keys)
  @second.session.send_keys(keys)
  @compare()
}

test "no key gives the answer away before the verdict, whatever is on the screen" {
  (puzzle, other) = (scrambled(:plain_loop), scrambled(:trefoil))
  for opening in ["", "W", "k", "Wr", "?", "Wq", " "] {
    for key in game_keys {
      var twins = Twins.new(puzzle, other)
      twins.press(opening)
      twins.press_key(key)
    }
  }
}

test "shrinking a tangle doesn't give the answer away" {
  (shape, other) = each((Shape.plain_loop, Shape.trefoil), (Shape.trefoil, Shape.plain_loop))
  puzzle = scrambled(shape)
  var twins = Twins.new(puzzle, scrambled(other))
  for move in reverse puzzle.moves_back {
    for keys in ["k", "v", "\r", twins.first.keys_for(move)] { twins.press(keys) }
  }

  // The twins do have different answers, which a call brings out.
  twins = Twins.new(puzzle, scrambled(other))
  expect twins.first.press("ky").contains("Wrong") != twins.second.press("ky").contains("Wrong")
}

test "no run of keys gives the answer away" (shape: Shape, other: Shape, choices: List<u8>) {
  var twins = Twins.new(scrambled(shape), Puzzle.new(other))
  for choice in choices.first_items(30) {
    if twins.is_playing() { twins.press_key(game_keys[choice % game_keys.size]) }
  }
}

test "seeds 20 and 23 deal the same drawing, and have the same colors after the same keys" {
  var twins = Twins.start(1, 20, 23)
  expect twins.first.app.cord().drawing().map(run => (run.low, run.high))
    == [(1, 4), (0, 5), (2, 6), (1, 3), (0, 4), (3, 6), (2, 5)]

  for key in ["D", "W"] { twins.press(key) }
  while twins.first.app.cord().size() == 7 {
    twins.press("h")
    twins.press(named_key(twins.first.press("")) else panic("no key is named"))
  }

  for key in ["u", "r", "y"] { twins.press(key) }
  expect twins.is_playing()
}

test "any seeds that deal the same drawing look the same after the same keys" {
  level = each(1, 2)
  var first_seeds = Map<List<Run>, u64>(), pairs = 0, rng = random.new(1)
  for seed in 1..=200 {
    drawing = Game.new(level, u64(seed)).round.cord().drawing()
    first_seed = first_seeds.get_or_insert(drawing, u64(seed))
    if first_seed == u64(seed) { continue }

    pairs += 1
    var twins = Twins.start(level, first_seed, u64(seed))
    for _ in 0..8 {
      if twins.is_playing() { twins.press_key(game_keys[rng.below(game_keys.size)]) }
    }
  }

  expect pairs > 0
}
