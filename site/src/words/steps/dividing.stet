// The words of a step that splits a sum among a family's branches.
import ../../rules/descent { Method }
import ../../rules/estate { Currency }
import ../../rules/portions { Portion }
import ../../rules/split { Split }
import ../names
import ./leftovers

pub fn title(division: Split, portion: Portion) -> Text {
  sum = if portion.is_whole_remainder() { "the remainder" } else { names.of_stake(portion.stake) }
  within = if portion.is_whole_remainder() { "" } else { ", within {sum}" }
  match division.pot.through {
    [] => "Divide {sum}"
    [one] => "{names.of_person(one)}’s share passes down{within}"
    else => "Pool the shares of {names.of_people(division.pot.through)}{within}"
  }
}

pub fn sentences(
  division: Split,
  portion: Portion,
  method: Method,
  currency: Currency,
) -> List<Text> {
  first = division.allotments[..division.leftover_cents()].map(it => names.of_person(it.person))
  [
    source_of(division, portion, currency),
    passing_over(division),
    sharing(division, currency),
    leftovers.given_to(first, "first in the family’s order"),
    passing_on(division, method),
  ]
}

fn source_of(division: Split, portion: Portion, currency: Currency) -> Text {
  amount = currency.format(division.pot.amount)
  who = names.of_people(division.pot.through)
  match division.pot.through.size {
    0 if portion.is_whole_remainder() =>
      "Every class is paid, which leaves {amount} for the family."
    0 => if portion.stake is :share(_, taker) {
      name = names.of_person(taker)
      "{name} has died, so that share of the remainder, {amount}, passes to {name}’s children."
    } else {
      "The rest, {amount}, is for the family."
    }
    1 => "{who} has died, so {amount} passes to {who}’s children."
    else => "{who} have died, so their shares make one pool of {amount} for all their children."
  }
}

fn passing_over(division: Split) -> Text {
  ended = division.passed_over()
  match ended.size {
    0 => ""
    1 => "{names.of_people(ended)}’s branch has no living member, and takes no share."
    else => "The branches of {names.of_people(ended)} have no living members, and take no share."
  }
}

fn sharing(division: Split, currency: Currency) -> Text {
  who = names.of_people(division.allotments.map(it => it.person))
  count = division.allotments.size
  if count == 1 { return "It all goes to {who}." }
  "It makes {count} equal shares of {currency.format(division.pot.amount / count)}, for {who}."
}

fn passing_on(division: Split, method: Method) -> Text {
  dead = division.unpaid().map(it => it.person)
  who = names.of_people(dead)
  if dead.is_empty() { return "" }
  if dead.size == 1 { return "{who} has died, so that share will pass down." }
  match method {
    :by_branch => "{who} have died, so each of those shares will pass down its own branch."
    :by_generation => "{who} have died, so those shares will be pooled."
  }
}
