// The words of the step that pays a class.
import ../../rules/estate { Currency }
import ../../rules/payouts { Payout }
import ../names
import ./leftovers
import ./not_in_hand

// `lacking` is how much of its payments isn't in hand.
pub fn sentences(payout: Payout, lacking: Int, currency: Currency) -> List<Text> {
  (asked, available) = (currency.format(payout.asked()), currency.format(payout.available))
  if payout.asked() == 0 {
    return ["Nothing is due in this class, so {available} carries on."]
  }

  if payout.available == 0 {
    return [
      "This class is due {asked}, but there’s no money left, so it receives nothing.",
      paid_early(payout, currency),
    ]
  }

  if payout.shortfall() == 0 {
    left = currency.format(payout.available - payout.paid())
    return [
      "This class is due {asked}, and there’s {available}. It’s paid in full, leaving {left}.",
      paid_early(payout, currency),
      not_in_hand.of_class(payout, lacking, currency),
    ]
  }

  [
    "This class is due {asked}, but there’s only {available},",
    "which is {currency.format(payout.shortfall())} short.",
    paid_early(payout, currency),
    shrinking(payout, currency),
    leftover_of_class(payout),
    tie_in_class(payout),
    not_in_hand.of_class(payout, lacking, currency),
  ]
}

fn paid_early(payout: Payout, currency: Currency) -> Text {
  if not payout.class.has_ticks() { return "" }
  ticked = payout.ticked
  fact = "{names.already_paid(payout.class)} {currency.format(ticked.asked())}"
  if ticked.shortfall() == 0 { return "{fact}, which counts in full." }
  if ticked.paid() == 0 {
    return "{fact}, but none of that is covered, so it isn’t counted here."
  }

  how = if ticked.due.count(due => due > 0) > 1 { ", shared in proportion" } else { "" }
  "{fact}, but {currency.format(ticked.shortfall())} of that isn’t covered, "
    + "so only {currency.format(ticked.paid())} is counted here{how}."
}

fn shrinking(payout: Payout, currency: Currency) -> Text {
  (others, noun) = (payout.unticked, names.of_one(payout.class.kind))
  if others.asked() == 0 { return "" }
  shrinks = "shrinks by the same proportion, to {names.percent(others.paid(), others.asked())} of what was due."
  if not payout.class.has_ticks() { return "Each {noun} {shrinks}" }
  if others.paid() == 0 {
    return "That leaves nothing for any other {noun} in this class."
  }

  "That leaves {currency.format(others.available)}, so each other {noun} {shrinks}"
}

fn leftover_of_class(payout: Payout) -> Text {
  var takers = List<Text>()
  for index, entry in payout.class.entries {
    if payout.has_leftover_cent(index) { takers.push(names.of_entry(entry)) }
  }

  leftovers.given_to(takers, "who lost the most by it")
}

fn tie_in_class(payout: Payout) -> Text {
  leftovers.tie(payout.tied_for_a_cent().map(names.of_entry))
}
