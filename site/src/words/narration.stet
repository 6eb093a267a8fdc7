// Explains each step in plain sentences.
import ../rules/apportionment { Apportionment, Stake }
import ../rules/descent { Method }
import ../rules/estate { Currency }
import ../rules/in_hand
import ../rules/parts
import ../rules/payouts { Payout }
import ../rules/portions { Portion }
import ../rules/settlement { Settlement, Step }
import ../rules/split { Split }
import ./names

pub fn title(step: Step, settled: Settlement) -> Text {
  match step {
    :gather => "Gather the assets"
    :pay(payout) => names.of_class(payout.class)
    :apportion(_) => "Share the remainder"
    :divide(place, division) => title_of_split(division, settled.portions[place])
    :finish => "Where it all went"
  }
}

fn title_of_split(division: Split, portion: Portion) -> Text {
  sum = if portion.is_whole_remainder() { "the remainder" } else { names.of_stake(portion.stake) }
  within = if portion.is_whole_remainder() { "" } else { ", within {sum}" }
  match division.pot.through {
    [] => "Divide {sum}"
    [one] => "{names.of_person(one)}’s share passes down{within}"
    else => "Pool the shares of {names.of_people(division.pot.through)}{within}"
  }
}

pub fn explain(step: Step, settled: Settlement, currency: Currency) -> Text {
  sentences = match step {
    :gather => gathering(settled, currency)
    :pay(payout) => paying(payout, currency) + [lacking_in_class(payout, settled, currency)]
    :apportion(apportioned) => apportioning(apportioned, currency)
    :divide(place, division) =>
      dividing(division, settled.portions[place], settled.method, currency)
    :finish => finishing(settled, currency) + [lacking_in_all(settled, currency)]
  }

  sentences.filter(sentence => not sentence.is_empty()).join(" ")
}

fn gathering(settled: Settlement, currency: Currency) -> List<Text> {
  [
    "The estate has {currency.format(settled.total)} to pay out.",
    "Debts and gifts ask for {currency.format(settled.asked())}.",
    "Each class must be paid in full before a cent spills over to the next,",
    if settled.has_shares() {
      "and whatever is left is shared as the will says."
    } else {
      "and the family divides whatever is left."
    },
  ]
}

fn paying(payout: Payout, currency: Currency) -> List<Text> {
  (asked, available) = (currency.format(payout.asked()), currency.format(payout.available))
  if payout.asked() == 0 {
    return ["Nothing is due in this class, so {available} carries on."]
  }

  if payout.available == 0 {
    return [
      "This class is due {asked}, but there’s no money left, so it receives nothing.",
      paid_early(payout, currency),
    ]
  }

  if payout.shortfall() == 0 {
    left = currency.format(payout.available - payout.paid())
    return [
      "This class is due {asked}, and there’s {available}. It’s paid in full, leaving {left}.",
      paid_early(payout, currency),
    ]
  }

  [
    "This class is due {asked}, but there’s only {available},",
    "which is {currency.format(payout.shortfall())} short.",
    paid_early(payout, currency),
    shrinking(payout, currency),
    leftover_of_class(payout),
    tie_in_class(payout),
  ]
}

fn paid_early(payout: Payout, currency: Currency) -> Text {
  if not payout.class.has_ticks() { return "" }
  ticked = payout.ticked
  fact = "{names.already_paid(payout.class)} {currency.format(ticked.asked())}"
  if ticked.shortfall() == 0 { return "{fact}, which counts in full." }
  if ticked.paid() == 0 {
    return "{fact}, but none of that is covered, so it isn’t counted here."
  }

  how = if ticked.due.count(due => due > 0) > 1 { ", shared in proportion" } else { "" }
  "{fact}, but {currency.format(ticked.shortfall())} of that isn’t covered, "
    + "so only {currency.format(ticked.paid())} is counted here{how}."
}

fn shrinking(payout: Payout, currency: Currency) -> Text {
  (others, noun) = (payout.unticked, names.of_one(payout.class.kind))
  if others.asked() == 0 { return "" }
  shrinks = "shrinks by the same proportion, to {names.percent(others.paid(), others.asked())} of what was due."
  if not payout.class.has_ticks() { return "Each {noun} {shrinks}" }
  if others.paid() == 0 {
    return "That leaves nothing for any other {noun} in this class."
  }

  "That leaves {currency.format(others.available)}, so each other {noun} {shrinks}"
}

fn lacking_in_class(payout: Payout, settled: Settlement, currency: Currency) -> Text {
  index = settled.payouts.find_where(it => it.class.id == payout.class.id)
    else panic("a step's class is one of its settlement's")
  whole = "the {currency.format(payout.unticked.paid())} that this class is"
  not_in_hand(in_hand.lacking(settled)[index], whole, currency)
}

fn lacking_in_all(settled: Settlement, currency: Currency) -> Text {
  not_in_hand(in_hand.lacking(settled).sum(), "all that the classes are", currency)
}

fn not_in_hand(cents: Int, whole: Str, currency: Currency) -> Text {
  if cents == 0 { return "" }
  "Of {whole} still to receive, {currency.format(cents)} isn’t in hand, because it was already "
    + "paid in a later class."
}

fn leftover_of_class(payout: Payout) -> Text {
  var takers = List<Text>()
  for index, entry in payout.class.entries {
    if payout.has_leftover_cent(index) { takers.push(names.of_entry(entry)) }
  }

  leftover(takers, "who lost the most by it")
}

fn tie_in_class(payout: Payout) -> Text { tie(payout.tied_for_a_cent().map(names.of_entry)) }

fn tie(tied: [Text]) -> Text {
  if tied.is_empty() { return "" }
  "{names.list(tied)} tied for a cent, but a tie goes to whoever is listed first."
}

fn leftover(takers: [Text], reason: Str) -> Text {
  if takers.is_empty() { return "" }
  cents = takers.size.with_noun("cent", "cents")
  "Rounding down leaves {cents} over, for {names.list(takers)}, {reason}."
}

fn apportioning(apportioned: Apportionment, currency: Currency) -> List<Text> {
  var gainers = List<Text>()
  for index, stake in apportioned.stakes {
    if apportioned.has_leftover_cent(index) { gainers.push(names.of_stake(stake)) }
  }

  opening: List<Text> = [
    "Every class is paid, which leaves {currency.format(apportioned.remainder)} to share.",
  ]
  opening + apportioned.stakes.filter_map(failure) + [
    basis_of(apportioned),
    leftover(gainers, "which lost the most by it"),
    tie_among_stakes(apportioned.tied_for_a_cent()),
    passing_down(apportioned, currency),
  ]
}

fn tie_among_stakes(tied: [Stake]) -> Text {
  first = tied.first() else return ""
  tie([names.of_stake_to_start(first)] + tied[1..].map(names.of_stake))
}

fn failure(stake: Stake) -> Text? {
  "{names.of_stake_to_start(stake)} fails, since {try names.why_it_fails(stake)}."
}

fn basis_of(apportioned: Apportionment) -> Text {
  standing = apportioned.stakes.filter(stake => stake.stands()).sum(stake => stake.weight())
  if standing == parts.whole {
    return "Each share takes its part, and the rest is what they leave."
  }

  if standing > 0 {
    return "The parts that stand come to {names.of_weight(standing, apportioned.stakes)}, so they "
      + "split all of it in proportion."
  }

  if apportioned.cents.sum() > 0 {
    "The parts that stand come to zero, so the family takes it all as the rest."
  } else {
    "The parts that stand come to zero, so it stays in the estate."
  }
}

fn passing_down(apportioned: Apportionment, currency: Currency) -> Text {
  (paid, waiting) = (apportioned.paid(), apportioned.cents.sum() - apportioned.paid())
  if waiting == 0 { return "" }
  if paid == 0 { return "It all has yet to pass down the family tree." }
  "That pays {currency.format(paid)} now, and {currency.format(waiting)} has yet to pass down the family tree."
}

fn dividing(division: Split, portion: Portion, method: Method, currency: Currency) -> List<Text> {
  first = division.allotments[..division.leftover_cents()].map(it => names.of_person(it.person))
  [
    source_of(division, portion, currency),
    passing_over(division),
    sharing(division, currency),
    leftover(first, "first in the family’s order"),
    passing_on(division, method),
  ]
}

fn source_of(division: Split, portion: Portion, currency: Currency) -> Text {
  amount = currency.format(division.pot.amount)
  who = names.of_people(division.pot.through)
  match division.pot.through.size {
    0 if portion.is_whole_remainder() =>
      "Every class is paid, which leaves {amount} for the family."
    0 => if portion.stake is :share(_, taker) {
      name = names.of_person(taker)
      "{name} has died, so that share of the remainder, {amount}, passes to {name}’s children."
    } else {
      "The rest, {amount}, is for the family."
    }
    1 => "{who} has died, so {amount} passes to {who}’s children."
    else => "{who} have died, so their shares make one pool of {amount} for all their children."
  }
}

fn passing_over(division: Split) -> Text {
  ended = division.passed_over()
  match ended.size {
    0 => ""
    1 => "{names.of_people(ended)}’s branch has no living member, and takes no share."
    else => "The branches of {names.of_people(ended)} have no living members, and take no share."
  }
}

fn sharing(division: Split, currency: Currency) -> Text {
  who = names.of_people(division.allotments.map(it => it.person))
  count = division.allotments.size
  if count == 1 { return "It all goes to {who}." }
  "It makes {count} equal shares of {currency.format(division.pot.amount / count)}, for {who}."
}

fn passing_on(division: Split, method: Method) -> Text {
  dead = division.unpaid().map(it => it.person)
  who = names.of_people(dead)
  if dead.is_empty() { return "" }
  if dead.size == 1 { return "{who} has died, so that share will pass down." }
  match method {
    :by_branch => "{who} have died, so each of those shares will pass down its own branch."
    :by_generation => "{who} have died, so those shares will be pooled."
  }
}

fn finishing(settled: Settlement, currency: Currency) -> List<Text> {
  remainder = currency.format(settled.remainder)
  takers = if settled.has_shares() { "the shares or the family" } else { "the family" }
  if settled.asked() > settled.total {
    short = currency.format(settled.asked() - settled.total)
    outcome = if settled.has_shares() {
      "nothing is left for {takers}"
    } else {
      "the family gets nothing"
    }

    return ["The money ran out {short} short of the debts and gifts, so {outcome}."]
  }

  if settled.remainder == 0 {
    return ["Nothing is owed, and nothing is left for {takers}."]
  }

  if settled.has_shares() {
    outcome = if settled.unclaimed() > 0 {
      "but no share takes the last {remainder}, and the family tree has nobody alive"
    } else {
      "and the remainder of {remainder} has been shared"
    }

    return ["Every class is paid, {outcome}."]
  }

  if settled.unclaimed() > 0 {
    return [
      "Every class is paid, but the family tree has nobody alive to take the last {remainder}.",
    ]
  }

  ["Every class is paid, and the family has divided {remainder} {names.of_method(settled.method)}."]
}
