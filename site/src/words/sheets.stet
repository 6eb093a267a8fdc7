// The tables of figures, as text that's ready to draw.
import fields
import ../rules/entries { Entry }
import ../rules/estate { Currency }
import ../rules/payouts { Payout }
import ./names

// The first heading is over the lines' labels, and the others are over their figures.
pub data Sheet { headings: List<Text>, lines: List<Line> }

pub data Line { label: Text, note: Text = "", figures: List<Text>, is_total: Bool = false }
pub Line is fields.Fields

pub const leftover_note = "includes a leftover cent"

pub fn of_assets(assets: [Entry], currency: Currency) -> Sheet {
  lines = assets.map(asset => Line {
    label: names.of_entry(asset),
    figures: [currency.format(asset.amount.units)],
  })

  total = Line { label: "Total", figures: [currency.format(entries.total(assets))], is_total: true }
  Sheet { headings: ["Asset", "Value"], lines: lines + [total] }
}

pub fn of_payout(payout: Payout, currency: Currency) -> Sheet {
  var lines = List<Line>()
  for index, entry in payout.class.entries {
    lines.push(Line {
      label: names.of_entry(entry),
      note: if payout.has_leftover_cent(index) { leftover_note } else { "" },
      figures: due_and_paid(payout.due[index], payout.payments[index], currency),
    })
  }

  figures = due_and_paid(payout.asked(), payout.paid(), currency)
  lines.push(Line { label: "Total", figures, is_total: true })
  payee = if payout.class.kind == :gifts { "Gift to" } else { "Owed to" }
  Sheet { headings: [payee, "Due", "Short by", "Paid"], lines }
}

fn due_and_paid(due: Int, paid: Int, currency: Currency) -> List<Text> {
  short = if paid == due { "–" } else { currency.format(due - paid) }
  [currency.format(due), short, currency.format(paid)]
}
