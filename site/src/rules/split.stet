// One equal split of money among the branches of a family. All amounts here are in cents.
import ./family { Person, has_survivor, living_members, times_due, times_allotted }
import ./fraction { Fraction }
import ./rounding

// Money on its way down the tree. It's the allotments of the people in `through`, who have died,
// and `in_line` are their children. For the first generation, `through` is empty.
pub data Pot { amount: Int, part: Fraction, through: List<Person>, in_line: List<Person> }

pub spec fn can_be_split(pot: Pot) -> Bool { pot.amount >= 0 and has_survivor(pot.in_line) }

// What a split sets aside for one branch, which the page also calls a share. If `person` has died,
// it's passed on, and isn't paid to them.
pub data Allotment { person: Person, cents: Int }

// A pot, split equally among the branches in line for it that have a living member.
pub type Split { pub readonly pot: Pot, pub readonly allotments: List<Allotment> }
  claim @allotments.size > 0 and @allotments.sum(it => it.cents) == @pot.amount
  // A branch with no living member takes no allotment, and every other branch takes one.
  claim @allotments.map(it => it.person) == @pot.in_line.filter(it => living_members(it) > 0)
  claim every allotment in @allotments {
    allotment.cents >= 0 and living_members(allotment.person) > 0
  }
  // The allotments are equal, except that the first ones each have one of the leftover cents.
  claim every i, allotment in @allotments {
    allotment.cents
      == @pot.amount / @allotments.size + (if i < @pot.amount % @allotments.size { 1 } else { 0 })
  }

pub fn Split.new(pot: Pot) -> Split {
  proved require can_be_split(pot)
  claim result.pot == pot

  takers = pot.in_line.filter(person => person.has_living_member())
  cents = rounding.split_equally(pot.amount, takers.size)
  Split {
    pot,
    allotments: List.filled_by(takers.size, i => Allotment { person: takers[i], cents: cents[i] }),
  }
}

pub spec fn paid_by(split: Split) -> Int {
  claim result >= 0

  split.allotments.sum(it => if it.person.is_living { it.cents } else { 0 })
}

// What this split pays to the living.
pub fn Split.paid(self) -> Int {
  claim result == paid_by(self)

  @allotments.sum(it => if it.person.is_living { it.cents } else { 0 })
}

pub spec fn times_paid(split: Split, id: Int) -> Int {
  claim result >= 0

  split.allotments.sum(it => if it.person.is_living and it.person.id == id { 1 } else { 0 })
}

// How many allotments this split sets aside for the person with this id, alive or not.
pub spec fn times_set_aside(split: Split, id: Int) -> Int {
  claim result >= times_paid(split, id)

  split.allotments.sum(it => if it.person.id == id { 1 } else { 0 })
}

// The allotments of those who have died, which go on to their descendants.
pub fn Split.unpaid(self) -> List<Allotment> {
  claim every allotment in result {
    @allotments.has(allotment) and not allotment.person.is_living
  }

  claim paid_by(self) + result.sum(it => it.cents) == @pot.amount
  claim every id: Int {
    times_paid(self, id) + result.sum(it => times_due(it.person.children, id))
      == times_due(@pot.in_line, id)
  } by {
    heirs_are_paid_or_below(self, id)
  }

  claim every id: Int {
    times_set_aside(self, id) + result.sum(it => times_allotted(it.person.children, id))
      == times_allotted(@pot.in_line, id)
  } by {
    allottees_are_here_or_below(self, id)
  }

  @allotments.filter(it => not it.person.is_living)
}

// Leaving out the branches that have no living member leaves out no heir.
proof fn heirs_are_paid_or_below(split: Split, id: Int) {
  spec unpaid = split.allotments.filter(it => not it.person.is_living)
  claim times_paid(split, id) + unpaid.sum(it => times_due(it.person.children, id))
    == times_due(split.pot.in_line, id)

  prove times_due(split.pot.in_line.filter(it => living_members(it) > 0), id)
    == times_due(split.pot.in_line, id)
}

proof fn allottees_are_here_or_below(split: Split, id: Int) {
  spec unpaid = split.allotments.filter(it => not it.person.is_living)
  claim times_set_aside(split, id) + unpaid.sum(it => times_allotted(it.person.children, id))
    == times_allotted(split.pot.in_line, id)

  prove times_allotted(split.pot.in_line.filter(it => living_members(it) > 0), id)
    == times_allotted(split.pot.in_line, id)
}

// The part of the whole sum being divided that each allotment stands for.
pub fn Split.part_each(self) -> Fraction {
  claim result.is_part_of(@pot.part, 1, @allotments.size)

  @pot.part.part(1, @allotments.size)
}

// How many of the allotments, from the first on, have a leftover cent.
pub fn Split.leftover_cents(self) -> Int {
  claim 0 <= result < @allotments.size
  claim every i, allotment in @allotments {
    (allotment.cents > @pot.amount / @allotments.size) == (i < result)
  }

  @pot.amount % @allotments.size
}

// The branches that were in line, but have no living member.
pub fn Split.passed_over(self) -> List<Person> {
  claim result == @pot.in_line.filter(person => living_members(person) == 0)

  @pot.in_line.filter(person => not person.has_living_member())
}
