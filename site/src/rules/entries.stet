// The assets, debts and gifts that the executors enter, and the classes that they're paid in.
import json { Json }

pub type Money = Decimal(2)

// With the limit on an estate's size, this keeps every sum of cents within an Int.
pub type Amount = Money where 0 <= it <= 999_999_999_999.99, "must be from 0 to 999,999,999,999.99"

// An asset, a debt or a gift. The tick is for the whole amount, and means nothing on an asset.
pub data Entry { key id: Int, name: Text = "", amount: Amount = 0, is_already_paid: Bool = false }
pub Entry is Json

pub type Kind = debts | gifts

// Debts or gifts that rank equally, so that they're reduced together if the money runs short.
pub data Class { key id: Int, name: Text = "", kind: Kind, entries: List<Entry> = [] }
pub Class is Json

pub fn Class.has_ticks(self) -> Bool { @entries.any(entry => entry.is_already_paid) }

// The entries' amounts, in cents.
pub fn cents_of(entries: [Entry]) -> List<Int> {
  claim result.size == entries.size
  claim every i, cents in result { cents == entries[i].amount.units and cents >= 0 }

  entries.map(entry => entry.amount.units)
}

// The sum of the entries, in cents.
pub fn total(entries: [Entry]) -> Int {
  claim result >= 0 and result == cents_of(entries).sum()

  cents_of(entries).sum()
}
