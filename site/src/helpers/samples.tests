// Plain estates and their parts, for any test. Nothing here opens a tab.
import ../rules/edits { Edit }
import ../rules/entries { Class, Entry, Kind, Money }
import ../rules/estate { Estate }
import ../rules/example { example }
import ../rules/family { Person }
import ../rules/parts { Part, Ratio }
import ../rules/will { Taker, TypedTaker, WillShare }
import ./ids

pub fn typed(name: Str, is_living: Bool = true) -> Taker { :typed(TypedTaker { name, is_living }) }

pub fn fraction(top: Int, bottom: Int) -> Part { :fraction(Ratio { top, bottom }) }

// How a picked taker is written in a file, or in the browser's storage.
pub fn picked_as_saved(person: Int) -> Text { "\{\"picked\":{person}}" }

pub const first_share_id = 9_000

pub fn shares_of(given: [(Taker, Part)]) -> List<WillShare> {
  List.filled_by(given.size, i => WillShare {
    id: first_share_id + i,
    taker: given[i].0,
    part: given[i].1,
  })
}

pub fn example_with(shares: [(Taker, Part)]) -> Estate {
  Estate { ..example, shares: shares_of(shares) }
}

pub fn tomas_and_the_foundation(is_living: Bool = true) -> Estate {
  example_with([
    (typed("Tomas", is_living: is_living), :percent(50)),
    (typed("Open Parser Foundation"), :percent(10)),
  ])
}

pub fn cora_eli_and_dev() -> Estate {
  example_with([
    (:picked(ids.cora), fraction(1, 3)),
    (:picked(ids.eli), :percent(10)),
    (:picked(ids.dev), :percent(5)),
  ])
}

pub fn ben_and_cora() -> Estate {
  example_with([(:picked(ids.ben), fraction(1, 2)), (:picked(ids.cora), fraction(1, 2))])
}

pub fn after(changes: [Edit], given: Estate = example) -> Estate {
  var current = given
  for change in changes { current = edits.apply(current, change) }
  current
}

pub fn with_ticks(lines: [Int], given: Estate = example) -> Estate {
  after(lines.map(id => Edit.set_already_paid(id, true)), given: given)
}

pub fn club_ticked_and_edited() -> Estate {
  after([
    :set_already_paid(ids.code_club, true),
    :rename(ids.code_club, "Chess club"),
    :set_amount(ids.code_club, 1.00),
    :move_entry(ids.code_club, ids.funeral_and_fees, ids.funeral_home),
    :set_kind(ids.funeral_and_fees, :gifts),
    :move_class(ids.funeral_and_fees, none),
  ])
}

// $100.00, no classes, and a family of one.
pub fn with_ann(shares: [(Taker, Part)], is_living: Bool = true) -> Estate {
  Estate {
    assets: [Entry { id: 1, name: "Savings", amount: 100.00 }],
    classes: [],
    family: [Person { id: 2, name: "Ann", is_living }],
    shares: shares_of(shares),
  }
}

// Each line is a few cents, and whether it's ticked.
pub data SmallClass { kind: Kind, lines: List<(u8, Bool)> }

// The example with these classes, and a total for it that's often too little for them.
pub fn small_estate(drawn: [SmallClass], money: u16) -> (Estate, Int) {
  var classes = List<Class>(), id = 100
  for class in drawn {
    lines = List.filled_by(class.lines.size, i => Entry {
      id: id + 1 + i,
      amount: Money.units(class.lines[i].0),
      is_already_paid: class.lines[i].1,
    })

    classes.push(Class { id, kind: class.kind, entries: lines })
    id += 1 + lines.size
  }

  (Estate { ..example, classes }, money % (classes.sum(it => entries.total(it.entries)) + 2))
}
