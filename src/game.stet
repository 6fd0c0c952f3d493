// A run of rounds, with the level and the score.
import random { Rng }
import ./grid { starts_at_top_left }
import ./round { Round }
import ./scramble

pub type Level = Size where it >= 1

pub type Game {
  pub round: Round,
  pub readonly level: Level,
  pub readonly starting_level: ProofOnly<Level>,
  pub readonly is_first_round: Bool = true,
  earlier_points: Int = 0,
  rng: Rng,
}
  // No level or points come from before the first round.
  claim if @is_first_round { @level == @starting_level and @earlier_points == 0 }

// The first tangle is 7 by 7, and each level adds a row and a column.
fn deal_round(level: Level, edit rng: Rng) -> Round {
  Round.new(scramble.deal(6 + level, edit rng))
}

pub fn Game.new(level: Level, seed: u64) -> Game {
  claim result.is_first_round and result.starting_level == level

  // **A tangle holds nothing that its drawing doesn't show.**
  claim starts_at_top_left(result.round.cord())

  var rng = random.new(seed)
  Game { round: deal_round(level, edit rng), level, starting_level: proof_only(level), rng }
}

pub fn Game.score(self) -> Int { @earlier_points + @round.points() }

// Whether the two have all that `deal_round` goes by in common.
pub spec fn Game.deals_like(self, other: Game) -> Bool {
  @level == other.level and identical(@rng, other.rng)
}

// Deals the next tangle, which is bigger after a win. Returns false if this one isn't settled.
pub fn Game.advance(edit self) -> Bool {
  claim result == (old @round.outcome is not :open)
  claim @level == old @level + if old @round.outcome is :untied | :called(_) { 1 } else { 0 }
  claim @score() == (old self).score()
  claim @is_first_round == (old @is_first_round and not result)
  claim @starting_level == old @starting_level

  // The tangles keep growing with the level, and each begins unsettled.
  claim if result {
    @round.cord().size() >= 6 + @level and @round.outcome is :open
  }

  claim if result { @round.hint_costs == 0 and starts_at_top_left(@round.cord()) }

  if @round.outcome is :open { return false }
  @is_first_round = false
  @earlier_points += @round.points()
  if @round.is_won() { @level += 1 }
  @round = deal_round(@level, edit @rng)
  true
}
