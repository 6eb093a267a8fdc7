// Each step's title and explanation. Every kind of step has its sentences in steps/, where one that
// doesn't apply is left empty.
import ../rules/estate { Currency }
import ../rules/settlement { Settlement, Step }
import ./names
import ./steps/apportioning
import ./steps/dividing
import ./steps/finishing
import ./steps/gathering
import ./steps/paying

pub fn title(step: Step, settled: Settlement) -> Text {
  match step {
    :gather => "Gather the assets"
    :pay(_, payout) => names.of_class(payout.class)
    :apportion(_) => "Share the remainder"
    :divide(place, division) => dividing.title(division, settled.portions[place])
    :finish => "Where it all went"
  }
}

pub fn explain(step: Step, settled: Settlement, currency: Currency) -> Text {
  sentences = match step {
    :gather => gathering.sentences(settled, currency)
    :pay(place, payout) => paying.sentences(payout, settled.lacking[place], currency)
    :apportion(apportioned) => apportioning.sentences(apportioned, currency)
    :divide(place, division) =>
      dividing.sentences(division, settled.portions[place], settled.method, currency)
    :finish => finishing.sentences(settled, currency)
  }

  sentences.filter(sentence => not sentence.is_empty()).join(" ")
}
