// Setting the payments that are still to be made against the money that the executors still hold.
// A tick never reduces an earlier class, so that class may be offered money that has been spent.
// All amounts here are in cents.
import ./payouts { Payout, ticked_sum, total_paid }
import ./settlement { Settlement }

spec fn spent_in(classes: [Payout]) -> Int { classes.sum(payout => ticked_sum(payout.class)) }

spec fn money_in_hand(total: Int, classes: [Payout]) -> Int { max(total - spent_in(classes), 0) }

// The payments that are shown for the unticked lines.
spec fn still_to_pay(classes: [Payout]) -> Int {
  classes.sum(payout => payout.unticked.payments.sum())
}

// The money in hand goes to the classes in order, and nothing is lacking until it runs out.
pub spec fn is_counted_off(lacks: [Int], total: Int, classes: [Payout]) -> Bool {
  lacks.size == classes.size and every count in 0..=lacks.size {
    lacks[..count].sum() == max(still_to_pay(classes[..count]) - money_in_hand(total, classes), 0)
  }
}

// For each class, how much of its unticked lines' payments isn't in hand.
pub fn lacking(total: Int, classes: [Payout]) -> List<Int> {
  claim result.size == classes.size
  claim every i, cents in result { 0 <= cents <= classes[i].unticked.payments.sum() }
  claim is_counted_off(result, total, classes)

  // Executors who pay the rest of what's shown never run out.
  claim still_to_pay(classes) - result.sum() <= money_in_hand(total, classes)

  var held = max(total - classes.sum(payout => payout.ticked.asked()), 0)
  var lacks = List<Int>()
  for at, payout in classes {
    invariant held == max(money_in_hand(total, classes) - still_to_pay(classes[..at]), 0)
    invariant every count in 0..=at {
      lacks[..count].sum() == max(still_to_pay(classes[..count]) - money_in_hand(total, classes), 0)
    }

    covered = min(payout.unticked.paid(), held)
    lacks.push(payout.unticked.paid() - covered)
    held -= covered
  }

  lacks
}

// If a class lacks anything, then that and all that the earlier ones lack was paid in later
// classes.
pub proof fn was_paid_in_a_later_class(settled: Settlement, index: Size) {
  require index < settled.payouts.size

  lacks = settled.lacking
  claim if lacks[index] > 0 {
    lacks[..index + 1].sum() <= spent_in(settled.payouts[index + 1..])
  }

  if lacks[index] <= 0 { return }
  classes = settled.payouts
  prove lacks[..index + 1].sum() == lacks[..index].sum() + lacks[index]
  prove classes[index].unticked.payments.sum() > 0
  prove classes[index].payments.sum() > 0
  ticks_are_covered_so_far(classes, index + 1)
  prove spent_in(classes) == spent_in(classes[..index + 1]) + spent_in(classes[index + 1..])
  prove total_paid(classes[..index + 1]) <= total_paid(classes)
}

// A class's unticked lines get a cent only once its ticked lines, and all earlier ones, are
// covered.
proof fn ticks_are_covered_so_far(classes: [Payout], count: Size) {
  require count <= classes.size
  require every payout in classes[..count] {
    payout.payments == payout.due or payout.unticked.payments.sum() > 0
  }

  claim total_paid(classes[..count]) == spent_in(classes[..count]) + still_to_pay(classes[..count])

  if count > 0 { ticks_are_covered_so_far(classes, count - 1) }
}
