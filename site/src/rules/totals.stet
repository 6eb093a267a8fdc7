// What each person gets of the remainder, from every share and the rest. All amounts here are in
// cents.
import ./estate { Estate }
import ./family { Person }
import ./portions { Portion }
import ./will

pub data Total { person: Person, parent: Person?, cents: Int }

// Has a line for each person who's paid any.
pub fn of_those_paid(given: Estate, divided: [Portion]) -> List<Total> {
  of_everyone(given, divided).filter(total => total.cents > 0)
}

// Has a line for each typed taker in order, and then for everyone in the order of the tree.
pub fn of_everyone(given: Estate, divided: [Portion]) -> List<Total> {
  named = family.with_parents(will.typed_takers(given.shares) + given.family, none)
  named.map(((person, parent)) => Total {
    person,
    parent,
    cents: divided.sum(portion => paid_from(portion, person.id)),
  })
}

fn paid_from(portion: Portion, id: Int) -> Int {
  if portion.stake.living_taker() is some(taker) {
    return if taker.id == id { portion.cents } else { 0 }
  }

  portion.splits.sum(division => division.shares.sum(share => {
    if share.person.is_living and share.person.id == id { share.cents } else { 0 }
  }))
}
