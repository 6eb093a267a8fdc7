// A whole estate, settled step by step. All amounts here are in cents.
import ./apportionment { Apportionment, paid_at_once }
import ./descent { Method }
import ./estate { Estate }
import ./family { has_survivor }
import ./in_hand
import ./methods
import ./payouts { Payout, total_paid }
import ./portions { Portion }
import ./split { Split, paid_by }

// A `place` is that of the class among the payouts, or of the split's portion among the portions.
pub type Step =
  | gather
  | pay(place: Size, payout: Payout)
  | apportion(Apportionment)
  | divide(place: Size, division: Split)
  | finish

pub spec fn paid_in(step: Step) -> Int {
  claim result >= 0

  match step {
    :pay(_, payout) => payout.payments.sum()
    :apportion(apportioned) => paid_at_once(apportioned)
    :divide(_, division) => paid_by(division)
    :gather | :finish => 0
  }
}

pub fn Step.paid(self) -> Int {
  claim result == paid_in(self)

  match self {
    :pay(_, payout) => payout.paid()
    :apportion(apportioned) => apportioned.paid()
    :divide(_, division) => division.paid()
    :gather | :finish => 0
  }
}

pub data Balance { paid: Int, remaining: Int }

// `total` is what there was to pay out, and `remainder` is what the classes left. `lacking` has,
// for each class, how much of its payments isn't in hand.
pub type Settlement {
  pub readonly total: Int,
  pub readonly method: Method,
  pub readonly payouts: List<Payout>,
  pub readonly lacking: List<Int>,
  pub readonly remainder: Int,
  pub readonly apportioned: Apportionment,
  pub readonly portions: List<Portion>,
  pub readonly steps: List<Step>,
}
  claim @remainder >= 0 and total_paid(@payouts) + @remainder == @total
  claim payouts.nobody_jumps_the_queue(@payouts)
  claim in_hand.is_counted_off(@lacking, @total, @payouts)
  // The shares and the family get nothing until every class is paid in full.
  claim if @remainder > 0 {
    every payout in @payouts { payout.payments == payout.due }
  }
  claim @apportioned.remainder == @remainder and portions.are_the_portions(@portions, @apportioned)
  claim @steps == steps_for(@payouts, @apportioned, @portions)
  claim @steps.sum(paid_in) == total_paid(@payouts) + @apportioned.cents.sum()
  claim @steps.first() == :gather and @steps.last() == :finish

spec fn steps_for(classes: [Payout], apportioned: Apportionment, divided: [Portion]) -> [Step] {
  [Step.gather]
    + range_list(0, classes.size).map(place => Step.pay(place, classes[place]))
    + (if is_a_step(apportioned) { [Step.apportion(apportioned)] } else { [] })
    + divided.flat_map(portion => steps_of(portion))
    + [Step.finish]
}

spec fn steps_of(portion: Portion) -> [Step] {
  if portion.cents == 0 { [] } else { portion.splits.map(it => Step.divide(portion.place, it)) }
}

// It takes both shares and a remainder.
fn is_a_step(apportioned: Apportionment) -> Bool {
  claim result == (apportioned.stakes.size > 1 and apportioned.remainder > 0)

  apportioned.has_shares() and apportioned.remainder > 0
}

// Settles an estate whose assets fetch `total`.
pub fn settle(given: Estate, total: Int, method: Method) -> Settlement {
  require total >= 0
  claim result.total == total and payouts.are_paid_in_turn(total, given.classes, result.payouts)
  claim result.method == method
  claim apportionment.are_the_stakes(result.apportioned.stakes, given.shares, given.family)
  claim every portion in result.portions { portions.is_divided(portion, method) }

  // If anyone in the family is alive, the steps pay out the whole estate.
  claim if has_survivor(given.family) { result.steps.sum(paid_in) == total }
  claim descent.reach_each_person_once(result.rest().splits, given.family)

  // With no shares, the family divides the whole remainder.
  claim if given.shares.is_empty() {
    result.portions.size == 1
      and methods.is_division(result.remainder, given.family, method, result.rest().splits)
      and result.unclaimed() == (if has_survivor(given.family) { 0 } else { result.remainder })
  }

  (paid, remainder) = payouts.pay_in_order(total, given.classes)
  apportioned = apportionment.apportion(remainder, given.shares, given.family)
  divided = portions.divide_each(apportioned, method)
  steps = list_steps(paid, apportioned, divided)
  Settlement {
    total,
    method,
    payouts: paid,
    lacking: in_hand.lacking(total, paid),
    remainder,
    apportioned,
    portions: divided,
    steps,
  }
}

// Changing the method never moves a cent from one share to another, or to or from the rest.
pub proof fn the_method_moves_nothing_between_shares(given: Estate, total: Int) {
  require total >= 0
  claim if settle(given, total, :by_branch) returns one {
    if settle(given, total, :by_generation) returns other {
      one.portions.size == other.portions.size and every i, portion in one.portions {
        portion.cents == other.portions[i].cents
          and portion.splits.sum(paid_by) == other.portions[i].splits.sum(paid_by)
      }
    }
  }
}

fn list_steps(classes: [Payout], apportioned: Apportionment, divided: [Portion]) -> List<Step> {
  claim result == steps_for(classes, apportioned, divided)
  claim result.sum(paid_in)
    == total_paid(classes)
      + portions.passed_down(divided)
      + (if is_a_step(apportioned) { paid_at_once(apportioned) } else { 0 })

  var steps: List<Step> = [:gather]
  for place, payout in classes { steps.push(:pay(place, payout)) }
  if is_a_step(apportioned) { steps.push(:apportion(apportioned)) }
  steps += steps_down_the_tree(divided)
  steps.push(:finish)
  steps
}

fn steps_down_the_tree(divided: [Portion]) -> List<Step> {
  claim result == divided.flat_map(portion => steps_of(portion))
  claim result.sum(paid_in) == portions.passed_down(divided)

  divided.flat_map(portion => list_splits(portion))
}

fn list_splits(portion: Portion) -> List<Step> {
  claim result == steps_of(portion) and result.sum(paid_in) == portion.splits.sum(paid_by)

  portion.splits_to_show().map(division => Step.divide(portion.place, division))
}

// Where the money stands once the step at `position` has been taken.
pub fn Settlement.balance_after(self, position: Size) -> Balance {
  require position < @steps.size
  claim result.paid + result.remaining == @total
  claim result.paid == @steps[..position + 1].sum(paid_in)

  // No step pays out money that isn't there.
  claim result.paid >= 0 and result.remaining >= 0

  var balance = Balance { paid: 0, remaining: @total }
  for step in @steps[..position + 1] {
    balance.paid += step.paid()
    balance.remaining -= step.paid()
  }

  balance
}

// The splits of the portion at `place` that have been made once the step at `position` has been
// taken.
pub fn Settlement.splits_until(self, position: Size, place: Size) -> List<Split> {
  @steps[..position + 1].filter_map(step => {
    if step is :divide(of, division) and of == place { division } else { none }
  })
}

pub fn Settlement.has_shares(self) -> Bool { @apportioned.has_shares() }

// Whether there's a step for the shares.
pub fn Settlement.shows_shares(self) -> Bool { is_a_step(@apportioned) }

// What goes to the family, which is the whole remainder if there are no shares.
pub fn Settlement.rest(self) -> read Portion { @portions[@portions.size - 1] }

// The position of the first step after the classes.
pub fn Settlement.remainder_position(self) -> Size { @payouts.size + 1 }

// The position of the first step that the method can change.
pub fn Settlement.family_position(self) -> Size {
  @remainder_position() + (if @shows_shares() { 1 } else { 0 })
}

pub fn Settlement.last_position(self) -> Size { @steps.size - 1 }

// What all the classes were due together.
pub fn Settlement.asked(self) -> Int { @payouts.sum(payout => payout.asked()) }

// The remainder, if there's nobody alive to take it.
pub fn Settlement.unclaimed(self) -> Int {
  // The summary's lines for the classes, the remainder and what's left add up to the estate.
  claim @steps.sum(paid_in) + result == @total
  claim result == (if @apportioned.weights.sum() > 0 { 0 } else { @remainder })

  @remainder - @apportioned.cents.sum()
}
