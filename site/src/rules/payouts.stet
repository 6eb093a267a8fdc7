// Paying the classes of debts and gifts, in order. All amounts here are in cents.
import ./entries { Class, Entry, Kind, cents_of }
import ./groups { Group }
import ./rounding

// What one class received. `payments` has an amount for each of the class's entries.
pub type Payout {
  pub readonly class: Class,
  pub readonly available: Int,
  pub readonly due: List<Int>,
  pub readonly payments: List<Int>,
  pub readonly ticked: Group,
  pub readonly unticked: Group,
}
  claim @available >= 0 and @due == cents_of(@class.entries)
  // Whatever is ticked, a class is paid in full if the money allows, and otherwise gets all of it.
  claim if @due.sum() <= @available { @payments == @due } else { @payments.sum() == @available }
  // Nobody is asked to pay in, and nobody gets more than they were due.
  claim @payments.size == @due.size
  claim every i, payment in @payments { 0 <= payment <= @due[i] }
  // The ticked lines come first, and the others share what those leave.
  claim @ticked.available == @available
    and @unticked.available == @available - @ticked.payments.sum()
  claim @ticked.due.size == @due.size and @unticked.due.size == @due.size
  claim @ticked.due.sum() == ticked_sum(@class)
  claim @unticked.due.sum() == @due.sum() - ticked_sum(@class)
  claim every i, entry in @class.entries {
    if entry.is_already_paid {
      @ticked.due[i] == @due[i] and @unticked.due[i] == 0 and @payments[i] == @ticked.payments[i]
    } else {
      @unticked.due[i] == @due[i] and @ticked.due[i] == 0 and @payments[i] == @unticked.payments[i]
    }
  }

pub fn Payout.asked(self) -> Int { @due.sum() }

pub fn Payout.paid(self) -> Int { @payments.sum() }

pub fn Payout.shortfall(self) -> Int {
  claim result == max(@due.sum() - @available, 0)

  @asked() - @paid()
}

// Whether the entry at `index` got one of the leftover cents of a class that was reduced.
pub fn Payout.has_leftover_cent(self, index: Size) -> Bool {
  require index < @due.size
  spec group = if @class.entries[index].is_already_paid { @ticked } else { @unticked }
  spec whole = group.due.sum()

  // It's true of just those who got a cent more than their proportion rounded down.
  claim if whole <= group.available {
    not result
  } else {
    @payments[index] == group.available * @due[index] / whole + (if result { 1 } else { 0 })
  }

  @ticked.has_leftover_cent(index) or @unticked.has_leftover_cent(index)
}

// With ticks this has a tie's winners too, since the line that's listed first may not be in it.
pub fn Payout.tied_for_a_cent(self) -> List<Entry> {
  reduced = if @ticked.shortfall() > 0 { @ticked } else { @unticked }
  rounding.tied_for_a_cent(reduced.due, reduced.payments, with_winners: @class.has_ticks())
    .map(index => @class.entries[index])
}

fn pay_class(class: Class, available: Int) -> Payout {
  proved require available >= 0
  claim result.class == class and result.available == available

  // Even what's already paid can't count for more than reaches its class, since that money either
  // isn't there or is owed to an earlier class.
  ticked = groups.pay(due_to(class.entries, true), available)
  unticked = groups.pay(due_to(class.entries, false), available - ticked.paid())
  payments = List.filled_by(class.entries.size, i => ticked.payments[i] + unticked.payments[i])
  due = cents_of(class.entries)
  proof sums_add_up(ticked.due, unticked.due, due)
  proof sums_add_up(ticked.payments, unticked.payments, payments)
  Payout { class, available, due, payments, ticked, unticked }
}

fn due_to(lines: [Entry], is_ticked: Bool) -> List<Int> {
  lines.map(line => if line.is_already_paid == is_ticked { line.amount.units } else { 0 })
}

proof fn sums_add_up(one: [Int], other: [Int], both: [Int]) {
  require one.size == both.size and other.size == both.size
  require every i, cents in both { cents == one[i] + other[i] }
  claim both.sum() == one.sum() + other.sum()

  if both.size > 0 { sums_add_up(one[1..], other[1..], both[1..]) }
}

pub spec fn ticked_sum(class: Class) -> Int {
  class.entries.sum(entry => if entry.is_already_paid { entry.amount.units } else { 0 })
}

// With no ticks, a class that falls short shares all that's left in proportion.
pub proof fn without_ticks_all_shrink_alike(payout: Payout) {
  require payout.class.entries.all(entry => not entry.is_already_paid)
  require payout.available < payout.due.sum()
  claim rounding.is_in_proportion(payout.available, payout.due, payout.payments)
}

// If a class falls short but covers its ticked lines, those are paid in full, and each other line
// is less than a cent from the same proportion of its due.
pub proof fn only_the_unticked_shrink(payout: Payout, index: Size) {
  spec spent = ticked_sum(payout.class)

  require index < payout.due.size and spent <= payout.available < payout.due.sum()

  spec left = payout.available - spent
  spec owed = payout.due.sum() - spent
  claim if payout.class.entries[index].is_already_paid {
    payout.payments[index] == payout.due[index]
  } else {
    -owed < left * payout.due[index] - payout.payments[index] * owed < owed
  }

  if not payout.class.entries[index].is_already_paid {
    rounding.is_within_a_cent(left, payout.unticked.due, payout.unticked.payments, index)
  }
}

// Nobody is promised a cent that has already gone to someone else in their class.
pub proof fn spent_money_is_not_promised_again(payout: Payout, index: Size) {
  require index < payout.due.size and not payout.class.entries[index].is_already_paid
  claim payout.payments[index]
    <= payout.unticked.payments.sum()
    <= max(payout.available - ticked_sum(payout.class), 0)
}

// What each line of a class is still owed. One that's already paid has had all of its money.
spec fn still_owed(payout: Payout) -> [Int] {
  range_list(0, payout.due.size).map(i => {
    if payout.class.entries[i].is_already_paid { 0 } else { payout.due[i] - payout.payments[i] }
  })
}

fn Payout.left_unpaid(self) -> Int {
  claim result == still_owed(self).sum()

  proof sums_add_up(still_owed(self), @unticked.payments, @unticked.due)
  @unticked.shortfall()
}

// What the debts, or the gifts, go without in all.
pub fn left_unpaid(payouts: [Payout], kind: Kind) -> Int {
  claim result == payouts.sum(it => if it.class.kind == kind { still_owed(it).sum() } else { 0 })

  payouts.sum(payout => if payout.class.kind == kind { payout.left_unpaid() } else { 0 })
}

pub spec fn total_paid(payouts: [Payout]) -> Int { payouts.sum(payout => payout.payments.sum()) }

// Whether each class in turn was offered all that the earlier ones had left of `estate`.
pub spec fn are_paid_in_turn(estate: Int, classes: [Class], payouts: [Payout]) -> Bool {
  payouts.size == classes.size
    and (every i, payout in payouts {
      payout.class == classes[i] and payout.available == estate - total_paid(payouts[..i])
    })
}

// Whether no class received a cent while anyone in an earlier one was still owed something.
pub spec fn nobody_jumps_the_queue(payouts: [Payout]) -> Bool {
  every later in 0..payouts.size {
    every earlier in 0..later {
      if payouts[later].payments.sum() > 0 { payouts[earlier].payments == payouts[earlier].due }
    }
  }
}

// Pays each class in turn out of `estate`, and returns the payouts with what's left over.
pub fn pay_in_order(estate: Int, classes: [Class]) -> (List<Payout>, Int) {
  proved require estate >= 0
  claim are_paid_in_turn(estate, classes, result.0)
  claim nobody_jumps_the_queue(result.0)
  claim result.1 >= 0 and total_paid(result.0) + result.1 == estate
  claim if result.1 > 0 {
    every payout in result.0 { payout.payments == payout.due }
  }

  var payouts = List<Payout>(), remaining = estate
  for class in classes {
    payout = pay_class(class, remaining)
    remaining -= payout.paid()
    payouts.push(payout)
  }

  (payouts, remaining)
}
