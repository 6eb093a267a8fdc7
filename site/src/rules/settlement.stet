// A whole estate, settled step by step. All amounts here are in cents.
import ./descent { Method }
import ./estate { Estate }
import ./family { has_survivor }
import ./methods
import ./payouts { Payout, total_paid }
import ./split { Split, paid_by }

pub type Step = gather | pay(Payout) | divide(Split) | finish

pub spec fn paid_in(step: Step) -> Int {
  claim result >= 0

  match step {
    :pay(payout) => payout.payments.sum()
    :divide(division) => paid_by(division)
    :gather | :finish => 0
  }
}

pub fn Step.paid(self) -> Int {
  claim result == paid_in(self)

  match self {
    :pay(payout) => payout.paid()
    :divide(division) => division.paid()
    :gather | :finish => 0
  }
}

pub data Balance { paid: Int, remaining: Int }

// `total` is what there was to pay out, and `remainder` is what the classes left for the family.
pub type Settlement {
  pub readonly total: Int,
  pub readonly method: Method,
  pub readonly payouts: List<Payout>,
  pub readonly remainder: Int,
  pub readonly splits: List<Split>,
  pub readonly steps: List<Step>,
}
  claim @remainder >= 0 and total_paid(@payouts) + @remainder == @total
  claim payouts.nobody_jumps_the_queue(@payouts)
  // The family gets nothing until every class is paid in full.
  claim if @remainder > 0 {
    every payout in @payouts { payout.payments == payout.due }
  }
  claim @splits.is_empty() or @splits.sum(paid_by) == @remainder
  claim are_the_steps(@steps, @payouts, if @remainder > 0 { @splits } else { [] })
  claim @steps.first() == :gather and @steps.last() == :finish

spec fn are_the_steps(steps: [Step], classes: [Payout], splits: [Split]) -> Bool {
  steps.size == classes.size + splits.size + 2
    and (every i, payout in classes { steps[1 + i] == :pay(payout) })
    and (every i, division in splits { steps[1 + classes.size + i] == :divide(division) })
    and steps.sum(paid_in) == total_paid(classes) + splits.sum(paid_by)
}

// Settles an estate whose assets fetch `total`.
pub fn settle(given: Estate, total: Int, method: Method) -> Settlement {
  require total >= 0
  claim result.total == total and payouts.are_paid_in_turn(total, given.classes, result.payouts)
  claim result.method == method
  claim methods.is_division(result.remainder, given.family, method, result.splits)

  // If anyone in the family is alive, the steps pay out the whole estate.
  claim if has_survivor(given.family) { result.steps.sum(paid_in) == total }
  claim result.unclaimed() == (if has_survivor(given.family) { 0 } else { result.remainder })
  claim descent.reach_each_person_once(result.splits, given.family)

  (paid, remainder) = payouts.pay_in_order(total, given.classes)
  splits = descent.divide(remainder, given.family, method)

  // Splitting nothing would be tedious to step through.
  steps = list_steps(paid, if remainder > 0 { splits } else { [] })
  Settlement { total, method, payouts: paid, remainder, splits, steps }
}

fn list_steps(classes: [Payout], splits: [Split]) -> List<Step> {
  claim are_the_steps(result, classes, splits)
  claim result.first() == :gather and result.last() == :finish

  var steps: List<Step> = [:gather]
  for payout in classes { steps.push(:pay(payout)) }
  for division in splits { steps.push(:divide(division)) }
  steps.push(:finish)
  steps
}

// Where the money stands once the step at `position` has been taken.
pub fn Settlement.balance_after(self, position: Size) -> Balance {
  require position < @steps.size
  claim result.paid + result.remaining == @total
  claim result.paid == @steps[..position + 1].sum(paid_in)

  // No step pays out money that isn't there.
  claim result.paid >= 0 and result.remaining >= 0

  var balance = Balance { paid: 0, remaining: @total }
  for step in @steps[..position + 1] {
    balance.paid += step.paid()
    balance.remaining -= step.paid()
  }

  balance
}

// The splits that have been made once the step at `position` has been taken.
pub fn Settlement.splits_until(self, position: Size) -> List<Split> {
  @steps[..position + 1].filter_map(step => if step is :divide(division) { division } else { none })
}

// The position of the first step after the classes.
pub fn Settlement.family_position(self) -> Size { @payouts.size + 1 }

pub fn Settlement.last_position(self) -> Size { @steps.size - 1 }

// What all the classes were due together.
pub fn Settlement.asked(self) -> Int { @payouts.sum(payout => payout.asked()) }

// The remainder, if there's nobody alive to take it.
pub fn Settlement.unclaimed(self) -> Int {
  // The summary's lines for the classes, the family and what's left add up to the estate.
  claim total_paid(@payouts) + @splits.sum(paid_by) + result == @total

  if @splits.is_empty() { @remainder } else { 0 }
}
