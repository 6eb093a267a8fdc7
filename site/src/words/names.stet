// What things are called on the page, including those that were left without a name.
import ../rules/apportionment { Stake }
import ../rules/descent { Method }
import ../rules/entries { Class, Entry, Kind }
import ../rules/estate { Estate }
import ../rules/family { Person }
import ../rules/fraction
import ../rules/parts { Hundredths }
import ../rules/portions { Portion }
import ../rules/what_if { Supposed }
import ./typed_parts

fn or_else(name: Str, fallback: Str) -> Text {
  if name.is_blank() { fallback } else { name.trim() }
}

pub fn of_person(person: Person) -> Text { or_else(person.name, "Unnamed person") }

pub fn of_entry(entry: Entry) -> Text { or_else(entry.name, "Unnamed") }

pub fn of_class(class: Class) -> Text { or_else(class.name, "Unnamed {class.kind.name}") }

pub fn of_estate(estate: Estate) -> Text {
  if estate.name.is_blank() { "The estate" } else { "Estate of {estate.name.trim()}" }
}

pub table of_one(kind: Kind) -> Str {
  :debts => "debt"
  :gifts => "gift"
}

pub table of_method(method: Method) -> Str {
  :by_branch     => "by branch"
  :by_generation => "by generation"
}

pub table legal_term(method: Method) -> Str {
  :by_branch     => "per stirpes"
  :by_generation => "per capita at each generation"
}

// Joins names as in "Ada, Ben and Cora".
pub fn list(names: [Text]) -> Text {
  last = names.last() else return ""
  if names.size == 1 { last } else { "{names[..names.size - 1].join(", ")} and {last}" }
}

pub fn of_people(people: [Person]) -> Text { list(people.map(of_person)) }

// As in "Ada and Ben were already paid". The class has to have a tick.
pub fn already_paid(class: Class) -> Text {
  ticked = class.entries.filter(entry => entry.is_already_paid).map(of_entry)
  verb = if ticked.size == 1 { "was" } else { "were" }
  "{list(ticked)} {verb} already paid"
}

pub fn of_stake(stake: Stake) -> Text {
  if stake is :share(_, taker) { "{of_person(taker)}’s share" } else { "the rest" }
}

// The same, to start a sentence or a heading.
pub fn of_stake_to_start(stake: Stake) -> Text {
  if stake is :rest(_, _) { "The rest" } else { of_stake(stake) }
}

pub fn why_it_fails(stake: Stake) -> Text? {
  if stake.stands() { return none }
  :share(share, taker) = stake else return "nobody in the family tree is alive"
  match share.taker {
    :typed(_) => "{of_person(taker)} has died"
    :picked(_) => "{of_person(taker)}’s branch has no living member"
  }
}

// The sum that a portion's fractions are of, as in "Part of remainder".
pub fn of_sum(portion: Portion) -> Text {
  if portion.is_whole_remainder() { "remainder" } else { of_stake(portion.stake) }
}

// A share's part as it was typed, or what `stakes` leave for the rest.
pub fn of_part(stake: Stake, stakes: [Stake]) -> Text {
  if stake is :share(share, _) { return typed_parts.show(share.part) }
  of_weight(stake.weight(), stakes)
}

// A sum of some of these stakes' parts, which is a fraction if any share's is.
pub fn of_weight(weight: Int, stakes: [Stake]) -> Text {
  has_fraction =
    stakes.any(it => it is :share(share, _) and share.part is :fraction(ratio) and ratio.top > 0)
  if has_fraction and 0 < weight < parts.whole {
    return fraction.whole.part(weight, parts.whole).text()
  }

  typed_parts.show(:percent(Hundredths.units(weight / parts.hundredth_of_a_percent)))
}

pub fn of_supposed(supposed: Supposed) -> Text {
  if supposed.is_rounded { "about {supposed.percent}%" } else { "{supposed.percent}%" }
}

// Never rounds a part up to 100% or down to 0%, since a cent short isn't paid in full.
pub fn percent(part: Int, whole: Int) -> Text {
  if part == whole { return "100%" }
  if part == 0 { return "0%" }
  tenths = (F64(part) / F64(whole) * 1000.0).round()
  if tenths < 1.0 { return "under 0.1%" }
  if tenths > 999.0 { return "over 99.9%" }
  figure = "{(tenths / 10.0).to_fixed(1)}%"
  if i128(part) * 1000 % i128(whole) == 0 { figure } else { "about {figure}" }
}

expect list(["Ada", "Ben", "Cora"]) == "Ada, Ben and Cora"
expect of_person(Person { id: 1, name: " " }) == "Unnamed person"
expect percent(2, 3) == "about 66.7%"
expect percent(1, 8) == "12.5%"
expect percent(99_999, 100_000) == "over 99.9%"
expect percent(1, 100_000) == "under 0.1%"
