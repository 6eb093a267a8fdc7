// The words of the last step, which says where it all went.
import ../../rules/estate { Currency }
import ../../rules/settlement { Settlement }
import ../names
import ./not_in_hand

type Outcome = ran_out | nothing_left | unclaimed | paid_out

pub fn sentences(settled: Settlement, currency: Currency) -> List<Text> {
  summary = if settled.has_shares() {
    with_shares(settled, currency)
  } else {
    without_shares(settled, currency)
  }

  [summary, not_in_hand.of_all(settled.lacking.sum(), currency)]
}

fn outcome_of(settled: Settlement) -> Outcome {
  if settled.asked() > settled.total { return :ran_out }
  if settled.remainder == 0 { return :nothing_left }
  if settled.unclaimed() > 0 { :unclaimed } else { :paid_out }
}

fn with_shares(settled: Settlement, currency: Currency) -> Text {
  remainder = currency.format(settled.remainder)
  match outcome_of(settled) {
    :ran_out => "{ran_out(settled, currency)}, so nothing is left for the shares or the family."
    :nothing_left => "Nothing is owed, and nothing is left for the shares or the family."
    :unclaimed => "Every class is paid, but no share takes the last {remainder}, and the family "
      + "tree has nobody alive."
    :paid_out => "Every class is paid, and the remainder of {remainder} has been shared."
  }
}

fn without_shares(settled: Settlement, currency: Currency) -> Text {
  (remainder, method) = (currency.format(settled.remainder), names.of_method(settled.method))
  match outcome_of(settled) {
    :ran_out => "{ran_out(settled, currency)}, so the family gets nothing."
    :nothing_left => "Nothing is owed, and nothing is left for the family."
    :unclaimed =>
      "Every class is paid, but the family tree has nobody alive to take the last {remainder}."
    :paid_out => "Every class is paid, and the family has divided {remainder} {method}."
  }
}

fn ran_out(settled: Settlement, currency: Currency) -> Text {
  short = currency.format(settled.asked() - settled.total)
  "The money ran out {short} short of the debts and gifts"
}
