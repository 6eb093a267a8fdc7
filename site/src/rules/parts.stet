// How much of the remainder a will gives someone.
import json { Json }

pub const most_bottom = 20

pub type Hundredths = Decimal(2)
pub type Percentage = Hundredths where 0 <= it <= 100

pub data Ratio { top: Int, bottom: Int } where 0 <= top <= bottom and 1 <= bottom <= most_bottom

// It's kept as it was typed, so 2/4 isn't the same as 1/2 or 50%.
pub type Part = percent(Percentage) | fraction(Ratio)
pub Part is Json

// The weight of the whole remainder. It's the least at which every part weighs a whole number.
pub const whole = 29_099_070_000

pub const hundredth_of_a_percent = whole / 10_000

pub fn Part.weight(self) -> Int {
  claim 0 <= result <= whole

  // No part is rounded.
  claim match self {
    :percent(percentage) => result * 10_000 == whole * percentage.units
    :fraction(ratio) => result * ratio.bottom == whole * ratio.top
  }

  match self {
    :percent(percentage) => hundredth_of_a_percent * percentage.units
    :fraction(ratio) => whole / ratio.bottom * ratio.top
  }
}

expect whole % each(1..=most_bottom) == 0
expect Part.percent(12.5).weight() == Part.fraction(Ratio { top: 2, bottom: 16 }).weight()
