// The words of the first step, which gathers the assets.
import ../../rules/estate { Currency }
import ../../rules/settlement { Settlement }

pub fn sentences(settled: Settlement, currency: Currency) -> List<Text> {
  [
    "The estate has {currency.format(settled.total)} to pay out.",
    "Debts and gifts ask for {currency.format(settled.asked())}.",
    "Each class must be paid in full before a cent spills over to the next,",
    if settled.has_shares() {
      "and whatever is left is shared as the will says."
    } else {
      "and the family divides whatever is left."
    },
  ]
}
