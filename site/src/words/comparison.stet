// What each method does, and whom the choice between them matters to.
import ../rules/apportionment { Apportionment }
import ../rules/contrasts { Contrast }
import ../rules/descent { Method }
import ../rules/estate { Currency }
import ../rules/family { Person }
import ./names

pub fn rule_of(method: Method) -> Text {
  match method {
    :by_branch => "Each branch gets an equal share. The share of someone who has died goes to "
      + "their own children, so cousins can get different amounts."
    :by_generation => "The shares of those in a generation who have died are pooled for all of "
      + "their children alike, so cousins who inherit get the same."
  }
}

// `compared` is what each person gets of `apportioned` by either method.
pub fn verdict(compared: [Contrast], apportioned: Apportionment, currency: Currency) -> Text {
  (remainder, has_shares) = (apportioned.remainder, apportioned.has_shares())
  if has_shares and remainder == 0 {
    return "Nothing is left for the shares or the family, so the method changes no payment."
  }

  if compared.is_empty() {
    return "The family tree has nobody alive, so there’s nothing to compare."
  }

  if remainder == 0 {
    return "Nothing is left for the family, so the method changes no payment."
  }

  affected = compared.filter(it => it.matters)
  if affected.is_empty() {
    if compared.all(it => it.difference() == 0) {
      return "For this family, the two methods agree to the cent."
    }

    return "For this family, the two methods differ only in who gets the leftover cents."
  }

  moved = currency.format(contrasts.moved(compared))
  losers = affected.filter(it => it.difference() < 0).map(it => it.person)
  gainers = affected.filter(it => it.difference() > 0).map(it => it.person)
  whose = if has_shares { "the remainder’s" } else { "the family’s" }
  "The choice moves {moved} of {whose} {currency.format(remainder)}."
    + favors(losers, :by_branch)
    + favors(gainers, :by_generation)
}

fn favors(people: [Person], method: Method) -> Text {
  if people.is_empty() { return "" }
  " Dividing {names.of_method(method)} gives more to {names.of_people(people)}."
}
