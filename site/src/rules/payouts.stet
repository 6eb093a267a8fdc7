// Paying the classes of debts and gifts, in order. All amounts here are in cents.
import ./entries { Class, Entry, cents_of }
import ./shares

// What one class received. `payments` has an amount for each of the class's entries.
pub type Payout {
  pub readonly class: Class,
  pub readonly available: Int,
  pub readonly due: List<Int>,
  pub readonly payments: List<Int>,
}
  claim @available >= 0 and @due == cents_of(@class.entries)
  // A class is paid in full if the money allows, and otherwise shares all of it in proportion.
  claim if @due.sum() <= @available {
    @payments == @due
  } else {
    shares.is_in_proportion(@available, @due, @payments)
  }
  // Nobody is asked to pay in, and nobody gets more than they were due.
  claim @payments.size == @due.size
  claim every i, payment in @payments { 0 <= payment <= @due[i] }

pub fn Payout.asked(self) -> Int { @due.sum() }

pub fn Payout.paid(self) -> Int { @payments.sum() }

pub fn Payout.shortfall(self) -> Int {
  claim result == max(@due.sum() - @available, 0)

  @asked() - @paid()
}

// Whether the entry at `index` got one of the leftover cents of a class that was reduced.
pub fn Payout.has_leftover_cent(self, index: Size) -> Bool {
  require index < @due.size
  spec whole = @due.sum()

  // It's true of just those who got a cent more than their proportion rounded down.
  claim if whole <= @available {
    not result
  } else {
    @payments[index] == @available * @due[index] / whole + (if result { 1 } else { 0 })
  }

  proof shares.is_rounded_up_or_down(@available, @due, @payments, index)
  shares.is_rounded_up(@due, @payments, index)
}

pub fn Payout.tied_for_a_cent(self) -> List<Entry> {
  shares.tied_for_a_cent(@due, @payments).map(index => @class.entries[index])
}

fn pay_class(class: Class, available: Int) -> Payout {
  proved require available >= 0
  claim result.class == class and result.available == available

  due = cents_of(class.entries)
  payments = if due.sum() <= available { due } else { shares.split_in_proportion(available, due) }
  Payout { class, available, due, payments }
}

pub spec fn total_paid(payouts: [Payout]) -> Int { payouts.sum(payout => payout.payments.sum()) }

// Whether each class in turn was offered all that the earlier ones had left of `estate`.
pub spec fn are_paid_in_turn(estate: Int, classes: [Class], payouts: [Payout]) -> Bool {
  payouts.size == classes.size
    and (every i, payout in payouts {
      payout.class == classes[i] and payout.available == estate - total_paid(payouts[..i])
    })
}

// Whether no class received a cent while anyone in an earlier one was still owed something.
pub spec fn nobody_jumps_the_queue(payouts: [Payout]) -> Bool {
  every later in 0..payouts.size {
    every earlier in 0..later {
      if payouts[later].payments.sum() > 0 { payouts[earlier].payments == payouts[earlier].due }
    }
  }
}

// Pays each class in turn out of `estate`, and returns the payouts with what's left over.
pub fn pay_in_order(estate: Int, classes: [Class]) -> (List<Payout>, Int) {
  proved require estate >= 0
  claim are_paid_in_turn(estate, classes, result.0)
  claim nobody_jumps_the_queue(result.0)
  claim result.1 >= 0 and total_paid(result.0) + result.1 == estate
  claim if result.1 > 0 {
    every payout in result.0 { payout.payments == payout.due }
  }

  var payouts = List<Payout>(), remaining = estate
  for class in classes {
    payout = pay_class(class, remaining)
    remaining -= payout.paid()
    payouts.push(payout)
  }

  (payouts, remaining)
}
