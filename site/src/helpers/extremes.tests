// The estates at the limits, where the sums and the fractions are largest. They're built from the
// limits themselves, so the tests try the new extremes if one is raised.
import ../rules/entries { Amount, Class, Entry }
import ../rules/estate { Estate, most_generations, most_items }
import ../rules/family { Person }
import ../rules/parts { Part }
import ../rules/will { Taker, most_shares }
import ./samples { shares_of }

pub const most_amount: Amount = 999_999_999_999.99

pub fn largest_entries(first_id: Int, count: Size) -> List<Entry> {
  List.filled_by(count, i => Entry { id: first_id + i, amount: most_amount })
}

// One asset, and all the people that there's room for. A fraction's bottom is at most the product
// of the generations' sizes, which is largest when they're as even as they are here.
pub fn widest_and_deepest(dead_in_each: Size) -> Estate {
  var below = List<Person>()
  for generation in reverse 0..most_generations {
    size = (most_items - 1 + generation) / most_generations
    var people = List.filled_by(size, i => Person {
      id: (generation + 1) * most_items + i,
      name: "Person {generation + 1}.{i + 1}",
    })

    // The last few have died. Each of those has one child, and the very last has all the rest.
    if not below.is_empty() {
      for i, edit parent in people[size - dead_in_each..] {
        parent.is_living = false
        parent.children = if i < dead_in_each - 1 { below[i..i + 1] } else { below[i..] }
      }
    }

    below = people
  }

  Estate { assets: largest_entries(0, 1), classes: [], family: below }
}

// Every other debt is ticked, and the assets cover those and one more.
pub fn half_ticked() -> Estate {
  pairs = (most_items - 2) / 3
  var debts = largest_entries(most_items, 2 * pairs)
  for i, edit debt in debts { debt.is_already_paid = i % 2 == 1 }
  Estate {
    assets: largest_entries(0, pairs + 1),
    classes: [Class { id: -1, kind: :debts, entries: debts }],
    family: [],
  }
}

// There's one asset, and every class has one debt of that amount. All but the first are ticked.
pub fn most_classes() -> Estate {
  classes = List.filled_by((most_items - 1) / 2, i => Class {
    id: most_items + i,
    kind: :debts,
    entries: [Entry { id: 1 + i, amount: most_amount, is_already_paid: i > 0 }],
  })

  Estate { assets: largest_entries(0, 1), classes, family: [] }
}

// Every share is for someone who has died, as have their 239 children, who leave 239 between them.
// That makes about the most steps that there can be.
pub fn most_steps() -> Estate {
  pairs = (most_items - most_shares - 2) / 2
  children = List.filled_by(pairs, i => Person {
    id: 1_000 + i,
    name: "Child {i}",
    is_living: false,
    children: if i == 0 { [] } else { [Person { id: 2_000 + i, name: "Heir {i}" }] },
  })

  var founder = Person { id: 1, name: "Founder", is_living: false, children }
  founder.children[1].children.push(Person { id: 2_000, name: "Heir 0" })
  Estate {
    assets: largest_entries(0, 1),
    classes: [],
    family: [founder],
    shares: shares_of(List.filled(most_shares, (Taker.picked(1), Part.percent(4.99)))),
  }
}
