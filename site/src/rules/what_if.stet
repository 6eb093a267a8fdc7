// Supposing that the assets fetch more or less than was entered.
import ./entries { Class }
import ./payouts { Payout }

pub const most_percent = 150

pub type Percent = Int where 0 <= it <= most_percent

// Rounds down to a cent.
pub fn scale(cents: Int, percent: Percent) -> Int {
  claim if percent == 100 { result == cents }

  Int(i128(cents) * i128(percent) / 100)
}

// The class that "Show me" names, which is the last that's due anything.
pub fn last_due(classes: [Payout]) -> Size? {
  claim match result {
    some(index) => index < classes.size
      and classes[index].asked() > 0
      and every later in classes[index + 1..] { later.asked() == 0 }
    none => every payout in classes { payout.asked() == 0 }
  }

  classes.find_last_where(payout => payout.asked() > 0)
}

// A percentage of `total` at which the last class that's due anything gets about two thirds of it.
pub fn percent_for_shortfall(classes: [Payout], total: Int) -> Percent {
  last = classes.last_where(payout => payout.asked() > 0) else return 100
  target = classes.sum(payout => payout.asked()) - last.asked().ceil_div(3)
  if target >= total { 100 } else { Int(i128(target) * 100 / i128(total)) }
}

// After "Show me", the class that it named falls short, and every earlier one is paid in full.
pub proof fn shows_the_class_that_it_named(total: Size, classes: [Class], named: Size) {
  entered = payouts.pay_in_order(total, classes).0

  require last_due(entered) == named and entered.sum(payout => payout.asked()) <= total

  shown = payouts.pay_in_order(scale(total, percent_for_shortfall(entered, total)), classes).0
  claim shown[named].shortfall() > 0
  claim every earlier in shown[..named] { earlier.payments == earlier.due }
}

expect scale(1_999, 50) == 999
