// What each heir ends up with. All amounts here are in cents.
import ./family { Person, has_distinct_ids, heirs_among }
import ./fraction { Fraction }
import ./split { Split, times_set_aside }
import ./descent { Method }
import ./estate { Estate }
import ./portions { Portion }
import ./settlement
import ./total_table
import ./heir_table { has_every_allotment, is_set_aside, is_table_for, is_table_of }

pub data Inheritance { heir: Person, parent: Person?, cents: Int, part: Fraction }

// The allotments that `splits` pay to the living, in the order of the family tree.
pub fn inheritances(people: [Person], splits: [Split]) -> List<Inheritance> {
  claim if has_distinct_ids(people) and descent.reach_each_person_once(splits, people) {
    is_table_of(result, people, splits)
  }

  found = inheritances_below(none, people, splits)
  proof heir_table.allotments_make_a_table(found, people, splits)
  found
}

// These are the two calls that the statement makes for its table of heirs.
pub proof fn settled_heirs_make_a_table(given: Estate, total: Int, method: Method) {
  require total >= 0 and has_distinct_ids(given.family)
  claim if settlement.settle(given, total, method) returns settled {
    if inheritances(given.family, settled.rest().splits) returns lines {
      is_table_for(lines, settled.rest().cents, given.family, method)
        and if given.shares.is_empty() {
          is_table_for(lines, settled.remainder, given.family, method)
        }
    }
  }
}

// It makes such a table for the share of each person in the tree who has died, too.
pub proof fn heirs_of_a_share_make_a_table(portion: Portion, people: [Person], method: Method) {
  require has_distinct_ids(people) and portions.is_divided(portion, method)
  claim if portion.stake is :share(_, taker)
      and not taker.is_living
      and family.is_in_tree(taker, people) {
    if inheritances(portion.stake.in_line(), portion.splits) returns lines {
      is_table_for(lines, portion.cents, taker.children, method)
    }
  }

  :share(_, dead) = portion.stake else return
  if not family.is_in_tree(dead, people) { return }
  prove every id: Int { dead.children.sum(it => family.members_with_id(it, id)) <= 1 } by {
    total_table.branch_is_within_tree(dead, people, id)
  }
}

fn inheritances_below(parent: Person?, people: [Person], splits: [Split]) -> List<Inheritance> {
  claim every it in result { is_set_aside(it.heir.id, it.cents, it.part, splits) }
  claim if has_every_allotment(people, splits) {
    result.map(it => (it.heir, it.parent)) == heirs_among(people, parent)
  }

  var found = List<Inheritance>()
  for at, person in people {
    invariant if has_every_allotment(people, splits) {
      found.map(it => (it.heir, it.parent)) == heirs_among(people[..at], parent)
    }

    proof heir_table.no_heirs_in_an_ended_branch(person)
    prove if has_every_allotment(people, splits) and not person.is_living {
      has_every_allotment(person.children, splits)
    }

    (cents, part) = allotment_of(person.id, splits) else continue
    if person.is_living {
      found.push(Inheritance { heir: person.alone(), parent, cents, part })
    } else {
      found += inheritances_below(person.alone(), person.children, splits)
    }
  }

  found
}

// The allotment that's set aside for someone, whether it's paid to them or passes down.
pub fn allotment_of(id: Int, splits: [Split]) -> (Int, Fraction)? {
  claim match result {
    some((cents, part)) => is_set_aside(id, cents, part, splits)
    none => splits.sum(it => times_set_aside(it, id)) == 0
  }

  for division in splits {
    if division.allotments.first_where(it => it.person.id == id) is some(allotment) {
      return (allotment.cents, division.part_each())
    }
  }

  none
}

// What one heir gets by each method.
pub data Comparison { by_branch: Inheritance, by_generation: Inheritance }

// Both methods have the same heirs, so the two lists line up.
pub fn compare(remainder: Int, people: [Person]) -> List<Comparison> {
  require remainder >= 0
  claim if has_distinct_ids(people) {
    is_table_for(result.map(it => it.by_branch), remainder, people, :by_branch)
      and is_table_for(result.map(it => it.by_generation), remainder, people, :by_generation)
  }

  // No line sets one heir's allotment beside another's.
  claim every it in result { it.by_branch.heir == it.by_generation.heir }

  by_branch = inheritances(people, descent.divide(remainder, people, :by_branch))
  by_generation = inheritances(people, descent.divide(remainder, people, :by_generation))
  List.filled_by(by_branch.size, i => Comparison {
    by_branch: by_branch[i],
    by_generation: by_generation[i],
  })
}
