// What a survey does to the score and the air.
import ./plane { Level }
import ./survey { Percent }

pub const full_air = 1000

pub type Air = Int where 0 <= it <= full_air

pub type Score = Int where it >= 0

pub data Tally { score: Score = 0, air: Air = full_air }

// A view needs this much shore to be rich. It rises with depth, so the blanks close in.
pub fn mark(level: Level) -> Percent { 5 + level }

// Deeper water is worth more, whether it's won or lost.
pub fn multiplier(level: Level) -> Int { 1 + level / 5 }

pub fn is_rich(shore: Percent, level: Level) -> Bool { shore >= mark(level) }

pub fn Tally.after(self, shore: Percent, level: Level) -> Tally {
  // Rich detail always feeds the score, and anything less always drains it while there's any left.
  claim if shore >= 5 + level { result.score > @score and result.air >= @air }
  claim if shore < 5 + level { result.score < @score or result.score == 0 }
  claim if shore < 5 + level { result.air < @air or result.air == 0 }

  // It earns its share or costs its shortfall, counted once more for every five levels.
  spec points = if shore >= 5 + level { shore } else { shore - (5 + level) }
  claim result.score == max(@score + points * (1 + level / 5), 0)

  if is_rich(shore, level) {
    return Tally { score: @score + shore * multiplier(level), air: min(@air + 12, full_air) }
  }

  shortfall = mark(level) - shore
  Tally {
    score: max(@score - shortfall * multiplier(level), 0),
    air: max(@air - 6 - 30 * shortfall / mark(level), 0),
  }
}

// A view with more shore is never the worse one to be in.
pub proof fn more_shore_never_hurts(tally: Tally, less: Percent, more: Percent, level: Level) {
  require less <= more
  claim tally.after(less, level).score <= tally.after(more, level).score
  claim tally.after(less, level).air <= tally.after(more, level).air
}
