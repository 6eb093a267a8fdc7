// Supposing that the assets fetch more or less than was entered.
import ./payouts { Payout }

pub const most_percent = 150

pub type Percent = Int where 0 <= it <= most_percent

// Rounds down to a cent.
pub fn scale(cents: Int, percent: Percent) -> Int {
  claim if percent == 100 { result == cents }

  Int(i128(cents) * i128(percent) / 100)
}

// A percentage of `total` at which the last class that's due anything gets about two thirds of it.
pub fn percent_for_shortfall(classes: [Payout], total: Int) -> Percent {
  last = classes.last_where(payout => payout.asked() > 0) else return 100
  target = classes.sum(payout => payout.asked()) - last.asked().ceil_div(3)
  if target >= total { 100 } else { Int(i128(target) * 100 / i128(total)) }
}

expect scale(1_999, 50) == 999
