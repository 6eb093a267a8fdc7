// How much of what a step shows as still to be paid has already been spent.
import ../../rules/estate { Currency }
import ../../rules/payouts { Payout }

const reason = "because it was already paid in a later class"

pub fn of_class(payout: Payout, lacking: Int, currency: Currency) -> Text {
  if lacking == 0 { return "" }
  "Of the {currency.format(payout.unticked.paid())} that this class is still to receive, "
    + "{currency.format(lacking)} isn’t in hand, {reason}."
}

pub fn of_all(lacking: Int, currency: Currency) -> Text {
  if lacking == 0 { return "" }
  "Of all that the classes are still to receive, "
    + "{currency.format(lacking)} isn’t in hand, {reason}."
}
