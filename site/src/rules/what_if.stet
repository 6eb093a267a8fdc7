// Supposing that the assets fetch more or less than was entered.
import ./entries { Class }
import ./payouts { Payout }

pub const most_percent = 150

pub type Percent = Int where 0 <= it <= most_percent

// Where the slider was put, or "Show me".
pub type Choice = percent(Percent) | shortfall

// What the assets are supposed to fetch, and that as a percentage of the values that were entered.
pub data Supposed { cents: Int, percent: Percent, is_rounded: Bool = false }

pub fn Supposed.is_as_entered(self) -> Bool { @percent == 100 and not @is_rounded }

// Rounds down to a cent.
pub fn scale(cents: Int, percent: Percent) -> Int {
  claim if percent == 100 { result == cents }

  Int(i128(cents) * i128(percent) / 100)
}

// The class that "Show me" names, which is the last that's due anything.
pub fn last_due(classes: [Payout]) -> Size? {
  claim match result {
    some(index) => index < classes.size
      and classes[index].asked() > 0
      and every later in classes[index + 1..] { later.asked() == 0 }
    none => every payout in classes { payout.asked() == 0 }
  }

  classes.find_last_where(payout => payout.asked() > 0)
}

// Returns what the assets are supposed to fetch. `classes` are paid from the `total` as entered.
pub fn suppose(choice: Choice, total: Size, classes: [Payout]) -> Supposed {
  claim result.cents >= 0

  // For "Show me", it's the nearest whole percent, with a half going up.
  claim if choice == :shortfall and total > 0 {
    error = 100 * result.cents - result.percent * total
    -total <= 2 * error < total and result.is_rounded == (error != 0)
  }

  match choice {
    :percent(percent) => Supposed { cents: scale(total, percent), percent }
    // An edit since "Show me" may have left nothing due, or no more than that sum.
    :shortfall => if sum_for_shortfall(classes) is some(cents) and cents < total {
      as_part_of(total, cents)
    } else {
      Supposed { cents: total, percent: 100 }
    }
  }
}

// All that the classes are due, less a third of what's due to the last that's due anything.
fn sum_for_shortfall(classes: [Payout]) -> Int? {
  claim if result is some(cents) { cents >= 0 }

  last = classes[try last_due(classes)]
  classes.sum(payout => payout.asked()) - last.asked().ceil_div(3)
}

fn as_part_of(total: Int, cents: Int) -> Supposed {
  proved require 0 <= cents < total

  (part, whole) = (i128(cents) * 100, i128(total))
  percent = Int((2 * part + whole) / (2 * whole))
  Supposed { cents, percent, is_rounded: i128(percent) * whole != part }
}

// After "Show me", the class that it named falls short, and every earlier one is paid in full.
pub proof fn shows_the_class_that_it_named(total: Size, classes: [Class], named: Size) {
  entered = payouts.pay_in_order(total, classes).0

  require last_due(entered) == named and total_asked(entered) <= total

  cents = suppose(:shortfall, total, entered).cents
  shown = payouts.pay_in_order(cents, classes).0
  claim shown[named].shortfall() > 0
  claim every earlier in shown[..named] { earlier.payments == earlier.due }

  // It's short by a third of what it's due, rounded up to a cent.
  claim 0 <= 3 * shown[named].shortfall() - shown[named].asked() < 3

  prove total_asked(entered[named + 1..]) == 0
  prove total_asked(entered) == total_asked(entered[..named]) + entered[named].asked()
  prove cents == total_asked(entered) - entered[named].asked().ceil_div(3)
  are_paid_while_it_lasts(cents, classes, shown, entered, named)
  prove shown[named].due == entered[named].due
}

// If `cents` covers what the first `count` classes ask for, then that's what they're paid.
proof fn are_paid_while_it_lasts(
  cents: Int,
  classes: [Class],
  shown: [Payout],
  entered: [Payout],
  count: Size,
) {
  require payouts.are_paid_in_turn(cents, classes, shown)
  require entered.size == classes.size and every i, payout in entered { payout.class == classes[i] }
  require count <= classes.size and total_asked(entered[..count]) <= cents
  claim payouts.total_paid(shown[..count]) == total_asked(entered[..count])
  claim every payout in shown[..count] { payout.payments == payout.due }

  if count == 0 { return }
  are_paid_while_it_lasts(cents, classes, shown, entered, count - 1)
}

spec fn total_asked(classes: [Payout]) -> Int { classes.sum(payout => payout.due.sum()) }

expect scale(1_999, 50) == 999
expect as_part_of(200, 73) == Supposed { cents: 73, percent: 37, is_rounded: true }
expect as_part_of(200, 74) == Supposed { cents: 74, percent: 37 }
expect not as_part_of(1_000, 999).is_as_entered()
