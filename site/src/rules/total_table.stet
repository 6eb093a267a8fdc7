// What it means for a table of each person's total to be right, and the lemmas that show that those
// on Statement and Compare are. None of this is built into the page.
import ./apportionment { Apportionment }
import ./estate { Estate }
import ./family { Person, heirs_with_id, members_with_id, times_due }
import ./heir_table { paid_to }
import ./portions { Portion }
import ./split { paid_by, times_paid }
import ./totals { Total }
import ./will

// What a portion pays the person with this id, as its taker or by its splits.
pub spec fn received(portion: Portion, id: Int) -> Int {
  claim result >= 0

  as_taker = if is_paid_at_once(portion, id) { portion.cents } else { 0 }
  as_taker + portion.splits.sum(division => paid_to(division, id))
}

spec fn is_paid_at_once(portion: Portion, id: Int) -> Bool {
  portion.stake is :share(_, taker) and taker.is_living and taker.id == id
}

// Whether there's a line for each typed taker in order, and then for everyone in the order of the
// tree, with all that the portions pay them.
pub spec fn has_everyone(lines: [Total], given: Estate, divided: [Portion]) -> Bool {
  lines.map(line => (line.person, line.parent))
      == family.lineage(will.everyone_named(given.shares, given.family), none)
    and every line in lines {
      line.cents == divided.sum(portion => received(portion, line.person.id))
    }
}

// Whether these are the portions of this estate's own shares and family.
pub spec fn is_for(given: Estate, apportioned: Apportionment, divided: [Portion]) -> Bool {
  will.are_sound(given.shares, given.family)
    and apportionment.are_the_stakes(apportioned.stakes, given.shares, given.family)
    and portions.are_the_portions(divided, apportioned)
}

spec fn members(people: [Person], id: Int) -> Int {
  people.sum(person => members_with_id(person, id))
}

spec fn times_listed(lines: [Total], id: Int) -> Int {
  lines.sum(line => if line.person.id == id { 1 } else { 0 })
}

// Whether everyone whom a portion pays is among these people.
spec fn stays_among(portion: Portion, people: [Person]) -> Bool {
  every id: Int {
    times_due(portion.stake.in_line(), id) <= members(people, id)
      and (not is_paid_at_once(portion, id) or members(people, id) >= 1)
  }
}

// If nobody is listed twice, adding up the money by people or by portions comes to the same.
pub proof fn totals_add_up(
  lines: [Total],
  given: Estate,
  apportioned: Apportionment,
  divided: [Portion],
) {
  spec people = will.everyone_named(given.shares, given.family)

  require is_for(given, apportioned, divided) and has_everyone(lines, given, divided)

  claim lines.sum(line => line.cents) == apportioned.cents.sum()

  prove every id: Int { times_listed(lines, id) == members(people, id) <= 1 } by {
    family.lineage_has_each_member(people, none, id)
  }

  prove every i, portion in divided { stays_among(portion, people) } by {
    pays_only_those_named(portion, i, given)
  }

  prove every portion in divided {
    portion.cents == lines.sum(line => received(portion, line.person.id))
  } by {
    portion_is_listed(portion, lines, people)
  }

  sum_by_rows_or_columns(
    lines,
    divided,
    (line, portion) => received(portion, line.person.id),
    line => line.cents,
    portion => portion.cents,
  )

  prove divided.map(portion => portion.cents) == apportioned.cents
}

proof fn pays_only_those_named(portion: Portion, i: Int, given: Estate) {
  require match portion.stake {
    :share(share, taker) => 0 <= i < given.shares.size
      and share == given.shares[i]
      and will.is_taker(taker, share, given.family)
    :rest(_, people) => people == given.family
  }

  spec named = will.everyone_named(given.shares, given.family)
  claim stays_among(portion, named)

  if portion.stake is :share(share, taker) {
    prove every id: Int { members_with_id(taker, id) <= members(named, id) } by {
      taker_is_named(taker, i, given, id)
    }
  }
}

proof fn taker_is_named(taker: Person, i: Int, given: Estate, id: Int) {
  require 0 <= i < given.shares.size and will.is_taker(taker, given.shares[i], given.family)
  claim members_with_id(taker, id) <= members(will.everyone_named(given.shares, given.family), id)

  branch_is_within_tree(taker, given.family, id)
}

pub proof fn branch_is_within_tree(branch: Person, people: [Person], id: Int) {
  claim if family.is_in_tree(branch, people) { members_with_id(branch, id) <= members(people, id) }

  prove every person in people {
    if family.is_in_tree(branch, person.children) {
      members_with_id(branch, id) <= members(person.children, id)
    }
  } by {
    branch_is_within_tree(branch, person.children, id)
  }
}

proof fn portion_is_listed(portion: Portion, lines: [Total], people: [Person]) {
  require stays_among(portion, people)
  require every id: Int { times_listed(lines, id) == members(people, id) <= 1 }
  claim portion.cents == lines.sum(line => received(portion, line.person.id))

  prove every division in portion.splits {
    paid_by(division) == lines.sum(line => paid_to(division, line.person.id))
  } by {
    prove every allotment in division.allotments {
      if allotment.person.is_living { times_listed(lines, allotment.person.id) == 1 }
    } by {
      prove 1 <= times_paid(division, allotment.person.id)
      prove 1 <= portion.splits.sum(it => times_paid(it, allotment.person.id))
    }

    heir_table.each_payment_has_one_line(division, lines.map(line => line.person.id))
  }

  sum_by_rows_or_columns(
    lines,
    portion.splits,
    (line, division) => paid_to(division, line.person.id),
    line => portion.splits.sum(division => paid_to(division, line.person.id)),
    paid_by,
  )

  if portion.stake is :share(_, taker) and taker.is_living {
    sum_scaled(
      lines,
      portion.cents,
      line => if line.person.id == taker.id { 1 } else { 0 },
      line => received(portion, line.person.id),
    )
  }
}
