// Passing a sum down the family tree, one split at a time. It may be the whole remainder, one share
// of it or the rest. All amounts here are in cents.
import json { Json }
import ./family { Person, has_survivor, living_members, times_due, times_allotted }
import ./fraction
import ./methods { allotments_of_the_dead, is_made_of }
import ./split { Allotment, Pot, Split, can_be_split, paid_by, times_paid, times_set_aside }

pub type Method = by_branch | by_generation
pub Method is Json

pub fn Method.other(self) -> Method {
  if self == :by_branch { :by_generation } else { :by_branch }
}

// Divides `amount` among a family. If nobody in it is alive, there are no splits.
pub fn divide(amount: Int, people: [Person], method: Method) -> List<Split> {
  proved require amount >= 0
  claim methods.is_division(amount, people, method, result)

  // If anyone is alive, every cent ends up with someone who is.
  claim if has_survivor(people) { result.sum(paid_by) == amount } else { result.is_empty() }

  claim reach_each_person_once(result, people)

  if not people.any(person => person.has_living_member()) { return [] }
  pot = Pot { amount, part: fraction.whole, through: [], in_line: people }
  pass_down(pot, method)
}

// Each heir is paid exactly one allotment, and nobody else is paid any. One is also set aside for
// each ancestor that it passes through, and for nobody else.
pub spec fn reach_each_person_once(splits: [Split], people: [Person]) -> Bool {
  every id: Int {
    splits.sum(it => times_paid(it, id)) == times_due(people, id)
      and splits.sum(it => times_set_aside(it, id)) == times_allotted(people, id)
  }
}

fn pass_down(pot: Pot, method: Method) -> List<Split> {
  proved require can_be_split(pot)
  claim result.size > 0 and result[0].pot == pot and methods.are_called_for(method, result)
  claim result.sum(paid_by) == pot.amount
  claim reach_each_person_once(result, pot.in_line)

  first = Split(pot)
  pots = pots_after(first, method)
  spec top = first
  var splits: List<Split> = [first]
  for at, next in pots {
    // The pots so far have been paid out in full, and their heirs have had one allotment each.
    invariant splits.sum(paid_by) == paid_by(top) + pots[..at].sum(it => it.amount)
    invariant every id: Int {
      splits.sum(it => times_paid(it, id))
        == times_paid(top, id) + pots[..at].sum(it => times_due(it.in_line, id))
    }

    invariant every id: Int {
      splits.sum(it => times_set_aside(it, id))
        == times_set_aside(top, id) + pots[..at].sum(it => times_allotted(it.in_line, id))
    }

    // They've also been split by the method. Only the first split has allotments that are still
    // waiting.
    invariant splits.size > 0 and splits[0] == top
    invariant every done in pots[..at] { splits.any(it => it.pot == done) }
    invariant match method {
      :by_branch => methods.every_pot_comes_down(splits)
        and every earlier in splits[1..] { methods.passes_allotments_down(earlier, splits) }
      :by_generation => if at == 0 { splits == [top] } else { methods.are_pooled_in_turn(splits) }
    }

    splits += pass_down(next, method)
  }

  splits
}

// The two methods differ only here. By branch, the allotment of each person who has died stays with
// their own children. By generation, those allotments are pooled for all of their children alike.
fn pots_after(previous: Split, method: Method) -> List<Pot> {
  spec dead = allotments_of_the_dead(previous)
  claim match method {
    :by_branch => result.size == dead.size
      and every i, pot in result { is_made_of(pot, previous, [dead[i]]) }
    :by_generation => if dead.size == 0 {
      result.size == 0
    } else {
      result.size == 1 and is_made_of(result[0], previous, dead)
    }
  }

  claim paid_by(previous) + result.sum(pot => pot.amount) == previous.pot.amount
  claim every pot in result { can_be_split(pot) }
  claim every id: Int {
    times_paid(previous, id) + result.sum(pot => times_due(pot.in_line, id))
      == times_due(previous.pot.in_line, id)
  }

  claim every id: Int {
    times_set_aside(previous, id) + result.sum(pot => times_allotted(pot.in_line, id))
      == times_allotted(previous.pot.in_line, id)
  }

  unpaid = previous.unpaid()
  match method {
    :by_branch => one_pot_each(previous, unpaid)
    :by_generation => if unpaid.is_empty() { [] } else { [pool(previous, unpaid)] }
  }
}

spec fn can_be_passed_on(allotment: Allotment) -> Bool {
  allotment.cents >= 0 and not allotment.person.is_living and living_members(allotment.person) > 0
}

fn one_pot_each(previous: Split, unpaid: [Allotment]) -> List<Pot> {
  proved require unpaid.size <= previous.allotments.size
  proved require every allotment in unpaid { can_be_passed_on(allotment) }
  claim result.size == unpaid.size
  claim every i, pot in result { is_made_of(pot, previous, [unpaid[i]]) and can_be_split(pot) }

  claim result.sum(pot => pot.amount) == unpaid.sum(it => it.cents)
  claim every id: Int {
    result.sum(pot => times_due(pot.in_line, id))
      == unpaid.sum(it => times_due(it.person.children, id))
  }

  claim every id: Int {
    result.sum(pot => times_allotted(pot.in_line, id))
      == unpaid.sum(it => times_allotted(it.person.children, id))
  }

  var pots = List<Pot>()
  for allotment in unpaid { pots.push(pool(previous, [allotment])) }
  pots
}

// Puts allotments together, for the children of those who had them.
fn pool(previous: Split, unpaid: [Allotment]) -> Pot {
  proved require 0 < unpaid.size <= previous.allotments.size
  proved require every allotment in unpaid { can_be_passed_on(allotment) }
  claim is_made_of(result, previous, unpaid) and can_be_split(result)
  claim every id: Int {
    times_due(result.in_line, id) == unpaid.sum(it => times_due(it.person.children, id))
  }

  claim every id: Int {
    times_allotted(result.in_line, id) == unpaid.sum(it => times_allotted(it.person.children, id))
  }

  prove has_survivor(unpaid[0].person.children)
  Pot {
    amount: unpaid.sum(it => it.cents),
    part: previous.pot.part.part(unpaid.size, previous.allotments.size),
    through: unpaid.map(it => it.person),
    in_line: unpaid.flat_map(it => it.person.children),
  }
}
