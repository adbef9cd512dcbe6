// What a survey does to the score and the air.
import ./plane { Level }
import ./survey { Percent }

pub const full_air = 1000

pub type Air = Int where 0 <= it <= full_air

pub data Tally { score: Int = 0, air: Air = full_air }

// A view needs this much shore to be rich. It rises with depth, so the blanks close in.
pub fn mark(level: Level) -> Percent { 10 + level / 2 }

// Deeper water is worth more, whether it's won or lost.
pub fn multiplier(level: Level) -> Int { 1 + level / 5 }

pub fn is_rich(shore: Percent, level: Level) -> Bool { shore >= mark(level) }

pub fn Tally.after(self, shore: Percent, level: Level) -> Tally {
  if is_rich(shore, level) {
    return Tally { score: @score + shore * multiplier(level), air: min(@air + 12, full_air) }
  }

  shortfall = mark(level) - shore
  Tally {
    score: max(@score - 2 * shortfall * multiplier(level), 0),
    air: max(@air - 6 - 30 * shortfall / mark(level), 0),
  }
}
