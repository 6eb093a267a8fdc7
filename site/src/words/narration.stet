// Explains each step in plain sentences.
import ../rules/descent { Method }
import ../rules/estate { Currency }
import ../rules/family { Person }
import ../rules/heirs { Comparison }
import ../rules/payouts { Payout }
import ../rules/settlement { Settlement, Step }
import ../rules/split { Split }
import ./names

pub fn title(step: Step) -> Text {
  match step {
    :gather => "Gather the assets"
    :pay(payout) => names.of_class(payout.class)
    :divide(division) => match division.pot.through {
      [] => "Divide the remainder"
      [one] => "{names.of_person(one)}’s share passes down"
      else => "Pool the shares of {names.of_people(division.pot.through)}"
    }
    :finish => "Where it all went"
  }
}

pub fn explain(step: Step, settled: Settlement, currency: Currency) -> Text {
  sentences = match step {
    :gather => gathering(settled, currency)
    :pay(payout) => paying(payout, currency)
    :divide(division) => dividing(division, settled.method, currency)
    :finish => finishing(settled, currency)
  }

  sentences.filter(sentence => not sentence.is_empty()).join(" ")
}

fn gathering(settled: Settlement, currency: Currency) -> List<Text> {
  [
    "The estate has {currency.format(settled.total)} to pay out.",
    "Debts and gifts ask for {currency.format(settled.asked())}.",
    "Each class must be paid in full before a cent spills over to the next,",
    "and the family divides whatever is left.",
  ]
}

fn paying(payout: Payout, currency: Currency) -> List<Text> {
  (asked, available) = (currency.format(payout.asked()), currency.format(payout.available))
  if payout.asked() == 0 {
    return ["Nothing is due in this class, so {available} carries on."]
  }

  if payout.available == 0 {
    return ["This class is due {asked}, but there’s no money left, so it receives nothing."]
  }

  if payout.shortfall() == 0 {
    left = currency.format(payout.available - payout.paid())
    return [
      "This class is due {asked}, and there’s {available}. It’s paid in full, leaving {left}.",
    ]
  }

  [
    "This class is due {asked}, but there’s only {available},",
    "which is {currency.format(payout.shortfall())} short.",
    "Each {names.of_one(payout.class.kind)} shrinks by the same proportion,",
    "to {names.percent(payout.paid(), payout.asked())} of what was due.",
    leftover_of_class(payout),
    tie_in_class(payout),
  ]
}

fn leftover_of_class(payout: Payout) -> Text {
  var takers = List<Text>()
  for index, entry in payout.class.entries {
    if payout.has_leftover_cent(index) { takers.push(names.of_entry(entry)) }
  }

  leftover(takers, "who lost the most by it")
}

fn tie_in_class(payout: Payout) -> Text {
  tied = payout.tied_for_a_cent().map(names.of_entry)
  if tied.is_empty() { return "" }
  "{names.list(tied)} tied for a cent, but a tie goes to whoever is listed first."
}

fn leftover(takers: [Text], reason: Str) -> Text {
  if takers.is_empty() { return "" }
  cents = takers.size.with_noun("cent", "cents")
  "Rounding down leaves {cents} over, for {names.list(takers)}, {reason}."
}

fn dividing(division: Split, method: Method, currency: Currency) -> List<Text> {
  first = division.shares[..division.leftover_cents()].map(share => names.of_person(share.person))
  [
    source_of(division, currency),
    passing_over(division),
    sharing(division, currency),
    leftover(first, "first in the family’s order"),
    passing_on(division, method),
  ]
}

fn source_of(division: Split, currency: Currency) -> Text {
  amount = currency.format(division.pot.amount)
  who = names.of_people(division.pot.through)
  match division.pot.through.size {
    0 => "Every class is paid, which leaves {amount} for the family."
    1 => "{who} has died, so {amount} passes to {who}’s children."
    else => "{who} have died, so their shares make one pool of {amount} for all their children."
  }
}

fn passing_over(division: Split) -> Text {
  ended = division.passed_over()
  match ended.size {
    0 => ""
    1 => "{names.of_people(ended)}’s branch has no living member, and takes no share."
    else => "The branches of {names.of_people(ended)} have no living members, and take no share."
  }
}

fn sharing(division: Split, currency: Currency) -> Text {
  who = names.of_people(division.shares.map(share => share.person))
  count = division.shares.size
  if count == 1 { return "It all goes to {who}." }
  "It makes {count} equal shares of {currency.format(division.pot.amount / count)}, for {who}."
}

fn passing_on(division: Split, method: Method) -> Text {
  dead = division.unpaid().map(share => share.person)
  who = names.of_people(dead)
  if dead.is_empty() { return "" }
  if dead.size == 1 { return "{who} has died, so that share will pass down." }
  match method {
    :by_branch => "{who} have died, so each of those shares will pass down its own branch."
    :by_generation => "{who} have died, so those shares will be pooled."
  }
}

fn finishing(settled: Settlement, currency: Currency) -> List<Text> {
  remainder = currency.format(settled.remainder)
  if settled.asked() > settled.total {
    short = currency.format(settled.asked() - settled.total)
    return ["The money ran out {short} short of the debts and gifts, so the family gets nothing."]
  }

  if settled.remainder == 0 {
    return ["Nothing is owed, and nothing is left for the family."]
  }

  if settled.unclaimed() > 0 {
    return [
      "Every class is paid, but the family tree has nobody alive to take the last {remainder}.",
    ]
  }

  ["Every class is paid, and the family has divided {remainder} {names.of_method(settled.method)}."]
}

pub fn rule_of(method: Method) -> Text {
  match method {
    :by_branch => "Each branch gets an equal share. The share of someone who has died goes to "
      + "their own children, so cousins can get different amounts."
    :by_generation => "The shares of those in a generation who have died are pooled for all of "
      + "their children alike, so cousins who inherit get the same."
  }
}

// Says whom the choice of method matters to.
pub fn verdict(compared: [Comparison], remainder: Int, currency: Currency) -> Text {
  if compared.is_empty() {
    return "The family tree has nobody alive, so there’s nothing to compare."
  }

  if remainder == 0 {
    return "Nothing is left for the family, so the method changes no payment."
  }

  affected = compared.filter(it => it.matters())
  if affected.is_empty() {
    if compared.all(it => it.difference() == 0) {
      return "For this family, the two methods agree to the cent."
    }

    return "For this family, the two methods differ only in who gets the leftover cents."
  }

  moved = currency.format(heirs.moved(compared))
  losers = affected.filter(it => it.difference() < 0).map(it => it.by_branch.heir)
  gainers = affected.filter(it => it.difference() > 0).map(it => it.by_branch.heir)
  "The choice moves {moved} of the family’s {currency.format(remainder)}."
    + favors(losers, :by_branch)
    + favors(gainers, :by_generation)
}

fn favors(people: [Person], method: Method) -> Text {
  if people.is_empty() { return "" }
  " Dividing {names.of_method(method)} gives more to {names.of_people(people)}."
}
