// The tables of figures, as text that's ready to draw.
import fields
import ../rules/apportionment { Apportionment }
import ../rules/contrasts { Contrast }
import ../rules/entries { Entry }
import ../rules/estate { Currency }
import ../rules/family { Person }
import ../rules/heirs { Inheritance }
import ../rules/payouts { Payout }
import ../rules/portions { Portion }
import ../rules/settlement { Settlement }
import ../rules/split { Split }
import ../rules/totals { Total }
import ../rules/what_if { Supposed }
import ./names

// The first heading is over the lines' labels, and the others are over their figures.
pub data Sheet { headings: List<Text>, lines: List<Line> }

pub data Line { label: Text, note: Text = "", figures: List<Text>, is_total: Bool = false }
pub Line is fields.Fields

pub const leftover_note = "includes a leftover cent"

pub fn of_assets(assets: [Entry], currency: Currency, supposed: Supposed? = none) -> Sheet {
  var lines = assets.map(asset => Line {
    label: names.of_entry(asset),
    figures: [currency.format(asset.amount.units)],
  })

  lines.push(total_line([currency.format(entries.total(assets))]))
  if supposed is some(fetched) and not fetched.is_as_entered() {
    label = "If they fetch {names.of_supposed(fetched)}"
    lines.push(Line { label, figures: [currency.format(fetched.cents)], is_total: true })
  }

  Sheet { headings: ["Asset", "Value"], lines }
}

pub fn of_payout(payout: Payout, currency: Currency) -> Sheet {
  var lines = List<Line>()
  for index, entry in payout.class.entries {
    lines.push(Line {
      label: names.of_entry(entry),
      note: note_on_payment(payout, index),
      figures: due_and_paid(payout.due[index], payout.payments[index], currency),
    })
  }

  lines.push(total_line(due_and_paid(payout.asked(), payout.paid(), currency)))
  payee = if payout.class.kind == :gifts { "Gift to" } else { "Owed to" }
  Sheet { headings: [payee, "Due", "Short by", "Paid"], lines }
}

fn note_on_payment(payout: Payout, index: Size) -> Text {
  var notes = List<Text>()
  if payout.class.entries[index].is_already_paid {
    is_covered = payout.payments[index] == payout.due[index]
    notes.push(if is_covered { "already paid" } else { "already paid, but not covered" })
  }

  if payout.has_leftover_cent(index) { notes.push(leftover_note) }
  notes.join("; ")
}

fn due_and_paid(due: Int, paid: Int, currency: Currency) -> List<Text> {
  short = if paid == due { "–" } else { currency.format(due - paid) }
  [currency.format(due), short, currency.format(paid)]
}

pub fn of_apportionment(apportioned: Apportionment, currency: Currency) -> Sheet {
  var lines = List<Line>()
  for index, stake in apportioned.stakes {
    cents = currency.format(apportioned.cents[index])
    passes = stake.stands() and stake.living_taker() is none
    (passed, paid) = if passes { (cents, "–") } else { ("–", cents) }
    lines.push(Line {
      label: if stake is :share(_, taker) { names.of_person(taker) } else { "The rest" },
      note: match names.why_it_fails(stake) {
        some(reason) => "fails, since {reason}"
        none => if apportioned.has_leftover_cent(index) { leftover_note } else { "" }
      },
      figures: [names.of_part(stake, apportioned.stakes), passed, paid],
    })
  }

  waiting = apportioned.cents.sum() - apportioned.paid()
  lines.push(total_line(["all", currency.format(waiting), currency.format(apportioned.paid())]))
  Sheet { headings: ["Share for", "Part of remainder", "Passes down", "Paid"], lines }
}

pub fn of_split(division: Split, portion: Portion, currency: Currency) -> Sheet {
  var lines = List<Line>()
  for index, allotment in division.allotments {
    cents = currency.format(allotment.cents)
    (passed, paid) = if allotment.person.is_living { ("–", cents) } else { (cents, "–") }
    lines.push(Line {
      label: names.of_person(allotment.person),
      note: if index < division.leftover_cents() { leftover_note } else { "" },
      figures: [division.part_each().text(), passed, paid],
    })
  }

  Sheet { headings: ["Share for", "Part of {names.of_sum(portion)}", "Passes down", "Paid"], lines }
}

// A line for each class and one for the remainder, which add up to the whole estate.
pub fn of_outcome(settled: Settlement, currency: Currency) -> Sheet {
  var lines = settled.payouts.map(payout => Line {
    label: names.of_class(payout.class),
    figures: due_and_paid(payout.asked(), payout.paid(), currency),
  })

  inherited = settled.remainder - settled.unclaimed()
  label = if settled.has_shares() { "Shares of the remainder" } else { "Family" }
  lines.push(Line { label, figures: ["", "", currency.format(inherited)] })
  if settled.unclaimed() > 0 {
    figures: List<Text> = ["", "", currency.format(settled.unclaimed())]
    lines.push(Line { label: "Left in the estate", note: "no living heir", figures })
  }

  figures: List<Text> = ["", "", currency.format(settled.total)]
  lines.push(Line { label: "Whole estate", figures, is_total: true })
  Sheet { headings: ["Went to", "Due", "Short by", "Amount"], lines }
}

pub fn of_comparison(compared: [Contrast], has_shares: Bool, currency: Currency) -> Sheet {
  var lines = compared.map(it => Line {
    label: names.of_person(it.person),
    note: line_of_descent(it.parent),
    figures: [
      currency.format(it.by_branch),
      currency.format(it.by_generation),
      signed(it.difference(), currency),
    ],
  })

  sums = [compared.sum(it => it.by_branch), compared.sum(it => it.by_generation)]
  lines.push(total_line(sums.map(it => currency.format(it)) + ["–"]))
  who = if has_shares { "Taker" } else { "Heir" }
  Sheet { headings: [who, "By branch", "By generation", "Difference"], lines }
}

pub fn of_heirs(inheritances: [Inheritance], portion: Portion, currency: Currency) -> Sheet {
  var lines = inheritances.map(it => Line {
    label: names.of_person(it.heir),
    note: line_of_descent(it.parent),
    figures: [it.part.text(), currency.format(it.cents)],
  })

  lines.push(total_line(["all", currency.format(inheritances.sum(it => it.cents))]))
  Sheet { headings: ["Heir", "Part of {names.of_sum(portion)}", "Paid"], lines }
}

pub fn of_totals(paid: [Total], currency: Currency) -> Sheet {
  var lines = paid.map(it => Line {
    label: names.of_person(it.person),
    note: line_of_descent(it.parent),
    figures: [currency.format(it.cents)],
  })

  lines.push(total_line([currency.format(paid.sum(it => it.cents))]))
  Sheet { headings: ["Taker", "Paid"], lines }
}

fn total_line(take figures: List<Text>) -> Line { Line { label: "Total", figures, is_total: true } }

fn line_of_descent(parent: Person?) -> Text {
  if parent is some(person) { "child of {names.of_person(person)}" } else { "" }
}

fn signed(cents: Int, currency: Currency) -> Text {
  if cents == 0 {
    "–"
  } else if cents > 0 {
    "+{currency.format(cents)}"
  } else {
    currency.format(cents)
  }
}
