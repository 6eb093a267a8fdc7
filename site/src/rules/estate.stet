// All that the executors enter about an estate.
import json { Json }
import ./entries { Class, Entry, Money }
import ./family { Person }
import ./will { WillShare }

pub table Currency | symbol: Str | label: Str {
  dollar           | "$"         | "Dollars ($)"
  euro             | "€"         | "Euros (€)"
}

pub fn Currency.format(self, cents: Int) -> Text {
  sign = if cents < 0 { "−" } else { "" }
  "{sign}{@symbol}{(cents.abs() / 100).with_commas()}.{(cents.abs() % 100).zero_pad(2)}"
}

expect Currency.dollar.format(123_456_705) == "$1,234,567.05"
expect Currency.euro.format(-5) == "−€0.05"

test "a printed amount has every digit of its cents" (cents: Size, currency: Currency) {
  digits = currency.format(cents).replace(currency.symbol, "").replace(",", "")
  expect Money.read(digits)?.units == cents
}

// `classes` is in the order of payment.
pub data Estate {
  name: Text = "",
  currency: Currency = :dollar,
  assets: List<Entry>,
  classes: List<Class>,
  family: List<Person>,
  shares: List<WillShare> = [],
}

pub Estate is Json

// These limits keep every total and every exact fraction within an Int.
pub const most_items = 500
pub const most_generations = 8

fn Estate.ids(self) -> List<Int> {
  claim every id: Int {
    result.count_of(id)
      >= will.everyone_named(@shares, @family).sum(person => family.members_with_id(person, id))
  } by {
    will.typed_takers_have_share_ids(@shares, @family, id)
  }

  @assets.map(asset => asset.id)
    + @classes.flat_map(class => [class.id] + class.entries.map(entry => entry.id))
    + @shares.map(share => share.id)
    + family.everyone(@family).map(person => person.id)
}

// Why an estate can't be accepted. `taker_missing` has the id that a share is for.
pub type Flaw = past_limits | repeated_id | too_many_shares | over_the_whole | taker_missing(Int)

fn Estate.flaw_in_size_or_ids(self) -> Flaw? {
  // The heirs' figures and the takers' totals are looked up by id.
  claim if result is none { family.has_distinct_ids(@family) }
  claim if result is none {
    family.has_distinct_ids(will.everyone_named(@shares, @family))
  }

  ids = @ids()
  if ids.size > most_items or family.generations(@family) > most_generations { return :past_limits }
  if Set.of(ids).size != ids.size { return :repeated_id }
  none
}

pub fn Estate.flaw(self) -> Flaw? {
  claim if result is none {
    family.has_distinct_ids(@family) and will.are_sound(@shares, @family)
  }

  if @flaw_in_size_or_ids() is some(flaw) { return flaw }
  if @shares.size > will.most_shares { return :too_many_shares }
  if will.weight_left(@shares) < 0 { return :over_the_whole }
  for share in @shares {
    if share.taker is :picked(id) and family.find(@family, id) is none { return :taker_missing(id) }
  }

  none
}

pub fn Estate.is_well_formed(self) -> Bool {
  claim if result { family.has_distinct_ids(@family) }
  claim if result { will.are_sound(@shares, @family) }

  @flaw() is none
}

pub fn Estate.unused_id(self, from: Int = 1) -> Int {
  used = Set.of(@ids())
  var id = from
  while used.has(id) { id += 1 }
  id
}

// Reads an estate that was saved in the browser.
pub fn read(text: Str) -> Estate? {
  claim if result is some(accepted) { family.has_distinct_ids(accepted.family) }
  claim if result is some(accepted) { will.are_sound(accepted.shares, accepted.family) }

  found = try json.try_decode<Estate>(text)
  if found.is_well_formed() { found } else { none }
}

pub fn write(given: Estate) -> Text {
  json.encode_deep(given) catch _ { panic("a well-formed estate has few generations") }
}
