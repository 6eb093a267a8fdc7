// Each step's title and explanation. Every kind of step has its sentences in steps/, where one that
// doesn't apply is left empty.
import ../rules/estate { Currency }
import ../rules/in_hand
import ../rules/payouts { Payout }
import ../rules/settlement { Settlement, Step }
import ./names
import ./steps/apportioning
import ./steps/dividing
import ./steps/finishing
import ./steps/gathering
import ./steps/paying

pub fn title(step: Step, settled: Settlement) -> Text {
  match step {
    :gather => "Gather the assets"
    :pay(payout) => names.of_class(payout.class)
    :apportion(_) => "Share the remainder"
    :divide(place, division) => dividing.title(division, settled.portions[place])
    :finish => "Where it all went"
  }
}

pub fn explain(step: Step, settled: Settlement, currency: Currency) -> Text {
  sentences = match step {
    :gather => gathering.sentences(settled, currency)
    :pay(payout) =>
      paying.sentences(payout, currency) + [lacking_in_class(payout, settled, currency)]
    :apportion(apportioned) => apportioning.sentences(apportioned, currency)
    :divide(place, division) =>
      dividing.sentences(division, settled.portions[place], settled.method, currency)
    :finish => finishing.sentences(settled, currency) + [lacking_in_all(settled, currency)]
  }

  sentences.filter(sentence => not sentence.is_empty()).join(" ")
}

fn lacking_in_class(payout: Payout, settled: Settlement, currency: Currency) -> Text {
  index = settled.payouts.find_where(it => it.class.id == payout.class.id)
    else panic("a step's class is one of its settlement's")
  whole = "the {currency.format(payout.unticked.paid())} that this class is"
  not_in_hand(in_hand.lacking(settled)[index], whole, currency)
}

fn lacking_in_all(settled: Settlement, currency: Currency) -> Text {
  not_in_hand(in_hand.lacking(settled).sum(), "all that the classes are", currency)
}

fn not_in_hand(cents: Int, whole: Str, currency: Currency) -> Text {
  if cents == 0 { return "" }
  "Of {whole} still to receive, {currency.format(cents)} isn’t in hand, because it was already "
    + "paid in a later class."
}
