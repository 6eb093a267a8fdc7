// Who gets the cents that rounding down leaves over, in any step that rounds.
import ../names

pub fn given_to(takers: [Text], reason: Str) -> Text {
  if takers.is_empty() { return "" }
  cents = takers.size.with_noun("cent", "cents")
  "Rounding down leaves {cents} over, for {names.list(takers)}, {reason}."
}

pub fn tie(tied: [Text]) -> Text {
  if tied.is_empty() { return "" }
  "{names.list(tied)} tied for a cent, but a tie goes to whoever is listed first."
}
