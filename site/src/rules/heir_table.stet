// What it means for a table of heirs to be right, and the lemmas that show that those on Statement
// and Compare are. None of this is built into the page.
import ./descent { Method, reach_each_person_once }
import ./family {
  Person, has_distinct_ids, has_survivor, heirs_among, heirs_with_id, allottees_with_id,
  members_with_id, living_members, times_due, times_allotted,
}
import ./fraction { Fraction }
import ./heirs { Inheritance }
import ./methods
import ./split { Allotment, Split, paid_by, times_paid, times_set_aside }

// Whether `lines` show the division of `amount` by this method, and add up to it.
pub spec fn is_table_for(
  lines: [Inheritance],
  amount: Int,
  people: [Person],
  method: Method,
) -> Bool {
  lines.sum(line => line.cents) == (if has_survivor(people) { amount } else { 0 })
    and any splits: List<Split> {
      methods.is_division(amount, people, method, splits) and is_table_of(lines, people, splits)
    }
}

// Whether there's a line for each heir, in the order of the tree, with just what `splits` pay them.
pub spec fn is_table_of(lines: [Inheritance], people: [Person], splits: [Split]) -> Bool {
  lines.map(line => (line.heir, line.parent)) == heirs_among(people, none)
    and (every line in lines {
      is_set_aside(line.heir.id, line.cents, line.part, splits)
        and splits.sum(it => times_set_aside(it, line.heir.id)) == 1
    })
    and lines.sum(line => line.cents) == splits.sum(paid_by)
}

// Whether one of the splits allots these cents and this part to the person with this id.
pub spec fn is_set_aside(id: Int, cents: Int, part: Fraction, splits: [Split]) -> Bool {
  any division in splits {
    part.is_part_of(division.pot.part, 1, division.allotments.size)
      and any allotment in division.allotments {
        allotment.person.id == id and allotment.cents == cents
      }
  }
}

// Whether there's an allotment to look up for each heir, and for each ancestor on the way to them.
pub spec fn has_every_allotment(people: [Person], splits: [Split]) -> Bool {
  every id: Int {
    times_allotted(people, id) <= splits.sum(it => times_set_aside(it, id))
  }
}

// If no two people have the same id, looking up each heir by id finds every payment once.
pub proof fn allotments_make_a_table(lines: [Inheritance], people: [Person], splits: [Split]) {
  require every line in lines { is_set_aside(line.heir.id, line.cents, line.part, splits) }
  require if has_every_allotment(people, splits) {
    lines.map(line => (line.heir, line.parent)) == heirs_among(people, none)
  }

  claim if has_distinct_ids(people) and reach_each_person_once(splits, people) {
    is_table_of(lines, people, splits)
  }

  if not (has_distinct_ids(people) and reach_each_person_once(splits, people)) { return }
  prove every id: Int { times_listed(lines, id) == times_due(people, id) } by {
    heirs_are_listed_once(people, none, id)
  }

  prove every id: Int { times_due(people, id) <= times_allotted(people, id) <= 1 } by {
    sum_le(people, person => heirs_with_id(person, id), person => allottees_with_id(person, id))
    sum_le(people, person => allottees_with_id(person, id), person => members_with_id(person, id))
  }

  prove every line in lines {
    times_due(people, line.heir.id) == 1 and times_allotted(people, line.heir.id) == 1
  } by {
    prove times_listed(lines, line.heir.id) >= 1
  }

  // Adding up the money by lines or by splits comes to the same.
  prove every line in lines { line.cents == splits.sum(it => paid_to(it, line.heir.id)) } by {
    the_only_allotment_is_paid(line, splits)
  }

  prove every division in splits {
    paid_by(division) == lines.sum(line => paid_to(division, line.heir.id))
  } by {
    prove every allotment in division.allotments {
      if allotment.person.is_living { times_listed(lines, allotment.person.id) == 1 }
    } by {
      prove 1 <= times_paid(division, allotment.person.id)
    }

    each_payment_has_one_line(division, lines.map(line => line.heir.id))
  }

  sum_by_rows_or_columns(
    lines,
    splits,
    (line, division) => paid_to(division, line.heir.id),
    line => line.cents,
    paid_by,
  )
}

spec fn times_listed(lines: [Inheritance], id: Int) -> Int {
  lines.sum(line => if line.heir.id == id { 1 } else { 0 })
}

spec fn cents_for(allotment: Allotment, id: Int) -> Int {
  if allotment.person.is_living and allotment.person.id == id { allotment.cents } else { 0 }
}

pub spec fn paid_to(division: Split, id: Int) -> Int {
  claim result >= 0

  division.allotments.sum(it => cents_for(it, id))
}

proof fn the_only_allotment_is_paid(line: Inheritance, splits: [Split]) {
  spec id = line.heir.id

  require is_set_aside(id, line.cents, line.part, splits)
  require splits.sum(it => times_set_aside(it, id)) == 1
    and splits.sum(it => times_paid(it, id)) == 1

  claim line.cents == splits.sum(it => paid_to(it, id))

  // Take that allotment out, and no other has this id.
  at = splits.find_where(
    division => division.allotments.any(it => it.person.id == id and it.cents == line.cents)
  ) else return
  allotments = splits[at].allotments
  place = allotments.find_where(it => it.person.id == id and it.cents == line.cents) else return
  sum_without(splits, at, it => times_set_aside(it, id))
  prove every other in splits.without(at) { times_set_aside(other, id) == 0 }
  prove every other in splits.without(at) { times_paid(other, id) == 0 and paid_to(other, id) == 0 }
  prove times_paid(splits[at], id) == 1 and times_set_aside(splits[at], id) == 1
  sum_without(allotments, place, it => if it.person.id == id { 1 } else { 0 })
  sum_without(allotments, place, it => if it.person.is_living and it.person.id == id {
    1
  } else {
    0
  })

  sum_without(allotments, place, it => cents_for(it, id))
  prove every other in allotments.without(place) { other.person.id != id }
  prove paid_to(splits[at], id) == line.cents
}

pub proof fn each_payment_has_one_line(division: Split, ids: [Int]) {
  require every allotment in division.allotments {
    if allotment.person.is_living {
      ids.sum(id => if id == allotment.person.id { 1 } else { 0 }) == 1
    }
  }

  claim paid_by(division) == ids.sum(id => paid_to(division, id))

  prove every allotment in division.allotments {
    ids.sum(id => cents_for(allotment, id))
      == (if allotment.person.is_living { allotment.cents } else { 0 })
  } by {
    sum_scaled(
      ids,
      if allotment.person.is_living { allotment.cents } else { 0 },
      id => if id == allotment.person.id { 1 } else { 0 },
      id => cents_for(allotment, id),
    )
  }

  sum_by_rows_or_columns(
    ids,
    division.allotments,
    (id, allotment) => cents_for(allotment, id),
    id => paid_to(division, id),
    it => if it.person.is_living { it.cents } else { 0 },
  )
}

proof fn heirs_are_listed_once(people: [Person], parent: Person?, id: Int) {
  claim heirs_among(people, parent).sum(it => if it.0.id == id { 1 } else { 0 })
    == times_due(people, id)

  prove every person in people {
    heirs_among(person.children, Person { ..person, children: [] })
        .sum(it => if it.0.id == id { 1 } else { 0 })
      == times_due(person.children, id)
  } by {
    heirs_are_listed_once(person.children, Person { ..person, children: [] }, id)
  }
}

pub proof fn no_heirs_in_an_ended_branch(person: Person) {
  claim if living_members(person) == 0 {
    every parent: Person? { heirs_among(person.children, parent).size == 0 }
  }

  prove every child in person.children {
    if living_members(child) == 0 {
      every parent: Person? { heirs_among(child.children, parent).size == 0 }
    }
  } by {
    no_heirs_in_an_ended_branch(child)
  }
}
