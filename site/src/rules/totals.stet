// What each person gets of the remainder, from every share and the rest. All amounts here are in
// cents.
import ./apportionment { Apportionment }
import ./descent { Method }
import ./estate { Estate }
import ./family { Person }
import ./portions { Portion }
import ./settlement
import ./total_table { has_everyone, received }
import ./will

pub data Total { person: Person, parent: Person?, cents: Int }

// Has a line for each person who's paid any.
pub fn of_those_paid(given: Estate, divided: [Portion]) -> List<Total> {
  claim any all: List<Total> {
    has_everyone(all, given, divided) and result == all.filter(total => total.cents > 0)
  }

  claim every apportioned: Apportionment {
    if total_table.is_for(given, apportioned, divided) {
      result.sum(total => total.cents) == apportioned.cents.sum()
    }
  }

  lines = of_everyone(given, divided)
  prove every line in lines { line.cents >= 0 }
  lines.filter(total => total.cents > 0)
}

// These are the two calls that the page makes for "Who gets the remainder".
pub proof fn settled_totals_add_up(given: Estate, total: Int, method: Method) {
  require total >= 0 and will.are_sound(given.shares, given.family)
  claim if settlement.settle(given, total, method) returns settled {
    if of_those_paid(given, settled.portions) returns lines {
      lines.sum(line => line.cents)
        == (if apportionment.has_a_taker(settled.apportioned.stakes) {
          settled.remainder
        } else {
          0
        })
    }
  }
}

// Has a line for each typed taker in order, and then for everyone in the order of the tree.
pub fn of_everyone(given: Estate, divided: [Portion]) -> List<Total> {
  claim has_everyone(result, given, divided)
  claim every apportioned: Apportionment {
    if total_table.is_for(given, apportioned, divided) {
      result.sum(total => total.cents) == apportioned.cents.sum()
    }
  } by {
    total_table.totals_add_up(result, given, apportioned, divided)
  }

  named = family.with_parents(will.typed_takers(given.shares) + given.family, none)
  named.map(((person, parent)) => Total {
    person,
    parent,
    cents: divided.sum(portion => paid_from(portion, person.id)),
  })
}

fn paid_from(portion: Portion, id: Int) -> Int {
  claim result == received(portion, id)

  if portion.stake.living_taker() is some(taker) {
    return if taker.id == id { portion.cents } else { 0 }
  }

  portion.splits.sum(division => division.allotments.sum(allotment => {
    if allotment.person.is_living and allotment.person.id == id { allotment.cents } else { 0 }
  }))
}
