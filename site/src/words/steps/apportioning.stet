// The words of the step that splits the remainder among the will's shares and the rest.
import ../../rules/apportionment { Apportionment, Stake }
import ../../rules/estate { Currency }
import ../../rules/parts
import ../names
import ./leftovers

pub fn sentences(apportioned: Apportionment, currency: Currency) -> List<Text> {
  var gainers = List<Text>()
  for index, stake in apportioned.stakes {
    if apportioned.has_leftover_cent(index) { gainers.push(names.of_stake(stake)) }
  }

  opening: List<Text> = [
    "Every class is paid, which leaves {currency.format(apportioned.remainder)} to share.",
  ]
  opening + apportioned.stakes.filter_map(failure) + [
    basis_of(apportioned),
    leftovers.given_to(gainers, "which lost the most by it"),
    tie_among_stakes(apportioned.tied_for_a_cent()),
    passing_down(apportioned, currency),
  ]
}

fn failure(stake: Stake) -> Text? {
  "{names.of_stake_to_start(stake)} fails, since {try names.why_it_fails(stake)}."
}

fn basis_of(apportioned: Apportionment) -> Text {
  standing = apportioned.stakes.filter(stake => stake.stands()).sum(stake => stake.weight())
  if standing == parts.whole {
    return "Each share takes its part, and the rest is what they leave."
  }

  if standing > 0 {
    return "The parts that stand come to {names.of_weight(standing, apportioned.stakes)}, so they "
      + "split all of it in proportion."
  }

  if apportioned.cents.sum() > 0 {
    "The parts that stand come to zero, so the family takes it all as the rest."
  } else {
    "The parts that stand come to zero, so it stays in the estate."
  }
}

fn tie_among_stakes(tied: [Stake]) -> Text {
  first = tied.first() else return ""
  leftovers.tie([names.of_stake_to_start(first)] + tied[1..].map(names.of_stake))
}

fn passing_down(apportioned: Apportionment, currency: Currency) -> Text {
  (paid, waiting) = (apportioned.paid(), apportioned.cents.sum() - apportioned.paid())
  if waiting == 0 { return "" }
  if paid == 0 { return "It all has yet to pass down the family tree." }
  "That pays {currency.format(paid)} now, and {currency.format(waiting)} has yet to pass down the family tree."
}
