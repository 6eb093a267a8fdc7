// Things in an estate's figures that the executors should raise with their lawyer.
import unicode
import ../rules/apportionment { Apportionment, Stake }
import ../rules/contrasts
import ../rules/entries { Class }
import ../rules/estate { Currency, Estate }
import ../rules/family { Person }
import ../rules/payouts { Payout }
import ../rules/settlement { Settlement }
import ./names

pub fn for_lawyer(given: Estate, settled: Settlement) -> List<Text> {
  asked = [
    shortfall(settled, given.currency),
    gift_before_debt(given.classes),
    any_gift(given.classes),
    gifts_to_the_dead(given),
    method(given, settled),
    no_heir(settled, given.currency),
  ]
  settled.payouts.filter_map(payout => not_covered(payout, given.currency))
    + asked.filter_map(question => question)
    + settled.apportioned.stakes.filter_map(stake => failed(stake, settled))
    + shares_to_the_dead(given, settled.apportioned)
    + ["Is this the right order of payment, and is anyone missing, such as a spouse?"]
}

fn not_covered(payout: Payout, currency: Currency) -> Text? {
  if payout.ticked.shortfall() == 0 { return none }
  "{names.already_paid(payout.class)} {currency.format(payout.ticked.asked())}, which is "
    + "{currency.format(payout.ticked.shortfall())} more than reaches "
    + "“{names.of_class(payout.class)}”. These figures leave out that excess. "
    + "Must it be paid back, and by whom?"
}

fn shortfall(settled: Settlement, currency: Currency) -> Text? {
  debts = payouts.left_unpaid(settled.payouts, :debts)
  if debts > 0 {
    whom = if settled.payouts.any(payout => payout.class.has_ticks()) {
      "anyone else"
    } else {
      "anyone"
    }

    return "Debts of {currency.format(debts)} go unpaid. What must we do before we pay {whom}?"
  }

  gifts = payouts.left_unpaid(settled.payouts, :gifts)
  if gifts == 0 { return none }
  "The gifts fall {currency.format(gifts)} short. Does the will say which to reduce first?"
}

fn gift_before_debt(classes: [Class]) -> Text? {
  owed = classes.filter(class => entries.total(class.entries) > 0)
  first_gift = try owed.find_where(class => class.kind == :gifts)
  debt = try owed[first_gift..].first_where(class => class.kind == :debts)
  "“{names.of_class(owed[first_gift])}” is paid before “{names.of_class(debt)}”. "
    + "May a gift come before a debt?"
}

// A gift needn't be named as its taker is in the tree, and they may not be in it at all.
fn any_gift(classes: [Class]) -> Text? {
  if not classes.any(class => class.kind == :gifts and entries.total(class.entries) > 0) {
    return none
  }

  "Has anyone who is given a gift died? Each gift is counted here as if they were alive."
}

fn gifts_to_the_dead(given: Estate) -> Text? {
  gifts = given.classes.filter(class => class.kind == :gifts).flat_map(class => class.entries)
  dead = dead_namesakes(gifts.map(gift => copy gift.name), given.family)
  if dead.is_empty() { return none }
  "A gift to someone who has died ({names.of_people(dead)}) is treated here like any other. "
    + "Does it lapse, or pass to their family?"
}

// Shares that are typed with the same name have one question between them.
fn shares_to_the_dead(given: Estate, apportioned: Apportionment) -> List<Text> {
  var asked = List<Text>()
  for index, stake in apportioned.stakes {
    :share(share, taker) = stake else continue
    if share.taker is :picked(_) or apportioned.cents[index] == 0 { continue }
    dead = dead_namesakes([taker.name], given.family).first() else continue
    name = names.of_person(taker)
    question = "Is {name}, who is paid a share, the same person as the {names.of_person(dead)} in "
      + "the family tree who has died? {name} is counted here as alive."
    if not asked.has(question) { asked.push(question) }
  }

  asked
}

// Those in the tree who have died, and whose whole name is one of these.
fn dead_namesakes(typed: [Text], people: [Person]) -> List<Person> {
  named = Set.of(typed.map(name => unicode.name_key(name)))
  family.everyone(people).filter(person => {
    not person.is_living and not person.name.is_blank() and named.has(unicode.name_key(person.name))
  })
}

fn method(given: Estate, settled: Settlement) -> Text? {
  compared = contrasts.of_estate(given, settled.apportioned)
  if not compared.any(it => it.matters) { return none }
  moved = given.currency.format(contrasts.moved(compared))
  "Dividing {names.of_method(settled.method.other())} instead would move {moved} "
    + "between the heirs. Which method applies?"
}

fn no_heir(settled: Settlement, currency: Currency) -> Text? {
  if settled.unclaimed() == 0 { return none }
  "Nobody in the family tree is alive. "
    + "Who takes the remaining {currency.format(settled.unclaimed())}?"
}

fn failed(stake: Stake, settled: Settlement) -> Text? {
  if not settled.shows_shares() { return none }

  // If nobody takes the rest, no_heir asks about it.
  if stake is :rest(weight, _) and (weight == 0 or settled.unclaimed() > 0) { return none }
  part = names.of_part(stake, settled.apportioned.stakes)
  "{names.of_stake_to_start(stake)} ({part}) fails, since {try names.why_it_fails(stake)}. "
    + "Does the will say who takes it instead?"
}
