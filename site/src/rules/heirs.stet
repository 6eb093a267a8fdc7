// What each heir ends up with. All amounts here are in cents.
import ./family { Person }
import ./fraction { Fraction }
import ./split { Split, times_set_aside }
import ./descent

pub data Inheritance { heir: Person, parent: Person?, cents: Int, part: Fraction }

// The shares that `splits` pay to the living, in the order of the family tree.
pub fn inheritances(
  people: [Person],
  splits: [Split],
  parent: Person? = none,
) -> List<Inheritance> {
  var found = List<Inheritance>()
  for person in people {
    (cents, part) = share_of(person.id, splits) else continue
    if person.is_living {
      found.push(Inheritance { heir: person.alone(), parent, cents, part })
    } else {
      found += inheritances(person.children, splits, parent: person.alone())
    }
  }

  found
}

// Whether one of the splits has a share of these cents and this part for the person with this id.
spec fn is_set_aside(id: Int, cents: Int, part: Fraction, splits: [Split]) -> Bool {
  any division in splits {
    part.is_part_of(division.pot.part, 1, division.shares.size)
      and any share in division.shares { share.person.id == id and share.cents == cents }
  }
}

// The share that's set aside for someone, whether it's paid to them or passes down.
pub fn share_of(id: Int, splits: [Split]) -> (Int, Fraction)? {
  claim match result {
    some((cents, part)) => is_set_aside(id, cents, part, splits)
    none => splits.sum(it => times_set_aside(it, id)) == 0
  }

  for division in splits {
    if division.shares.first_where(it => it.person.id == id) is some(share) {
      return (share.cents, division.part_each())
    }
  }

  none
}

// One heir's share under each method.
pub data Comparison { by_branch: Inheritance, by_generation: Inheritance }

// How much more the heir gets by generation.
pub fn Comparison.difference(self) -> Int { @by_generation.cents - @by_branch.cents }

// Whether the heir gets a different amount, and not just because of leftover cents.
pub fn Comparison.matters(self) -> Bool {
  @difference() != 0 and @by_branch.part != @by_generation.part
}

// How much changes hands if one method is used in place of the other.
pub fn moved(compared: [Comparison]) -> Int { compared.sum(it => max(it.difference(), 0)) }

// Both methods have the same heirs, so the two lists line up.
pub fn compare(remainder: Int, people: [Person]) -> List<Comparison> {
  require remainder >= 0

  by_branch = inheritances(people, descent.divide(remainder, people, :by_branch))
  by_generation = inheritances(people, descent.divide(remainder, people, :by_generation))
  List.filled_by(by_branch.size, i => Comparison {
    by_branch: by_branch[i],
    by_generation: by_generation[i],
  })
}
