// Passing the remainder down the family tree, one split at a time. All amounts here are in cents.
import json { Json }
import ./family { Person, has_survivor, living_members, times_due }
import ./fraction
import ./split { Pot, Share, Split, can_be_split, paid_by, times_paid }

pub type Method = by_branch | by_generation
pub Method is Json

pub fn Method.other(self) -> Method {
  if self == :by_branch { :by_generation } else { :by_branch }
}

// Divides `remainder` among a family. If nobody in it is alive, there are no splits.
pub fn divide(remainder: Int, people: [Person], method: Method) -> List<Split> {
  proved require remainder >= 0

  // If anyone is alive, every cent ends up with someone who is.
  claim if has_survivor(people) { result.sum(paid_by) == remainder } else { result.is_empty() }

  // Each heir gets exactly one share, and nobody else gets any.
  claim every id: Int {
    result.sum(it => times_paid(it, id)) == times_due(people, id)
  }

  if not people.any(person => person.has_living_member()) { return [] }
  pot = Pot { amount: remainder, part: fraction.whole, through: [], in_line: people }
  pass_down(pot, method)
}

fn pass_down(pot: Pot, method: Method) -> List<Split> {
  proved require can_be_split(pot)
  claim result.sum(paid_by) == pot.amount
  claim every id: Int {
    result.sum(it => times_paid(it, id)) == times_due(pot.in_line, id)
  }

  first = Split(pot)
  pots = pots_after(first, method)
  spec top = first
  var splits: List<Split> = [first]
  for at, next in pots {
    // The pots so far have been paid out in full, and their heirs have had one share each.
    invariant splits.sum(paid_by) == paid_by(top) + pots[..at].sum(it => it.amount)
    invariant every id: Int {
      splits.sum(it => times_paid(it, id))
        == times_paid(top, id) + pots[..at].sum(it => times_due(it.in_line, id))
    }

    splits += pass_down(next, method)
  }

  splits
}

// The two methods differ only here. By branch, the share of each person who has died stays with
// their own children. By generation, those shares are pooled for all of their children alike.
fn pots_after(previous: Split, method: Method) -> List<Pot> {
  claim paid_by(previous) + result.sum(pot => pot.amount) == previous.pot.amount
  claim every pot in result { can_be_split(pot) }
  claim every id: Int {
    times_paid(previous, id) + result.sum(pot => times_due(pot.in_line, id))
      == times_due(previous.pot.in_line, id)
  }

  unpaid = previous.unpaid()
  match method {
    :by_branch => one_pot_each(previous, unpaid)
    :by_generation => if unpaid.is_empty() { [] } else { [pool(previous, unpaid)] }
  }
}

spec fn can_be_passed_on(share: Share) -> Bool {
  share.cents >= 0 and not share.person.is_living and living_members(share.person) > 0
}

fn one_pot_each(previous: Split, unpaid: [Share]) -> List<Pot> {
  proved require every share in unpaid { can_be_passed_on(share) }
  claim result.size == unpaid.size
  claim every i, pot in result {
    pot.amount == unpaid[i].cents and pot.in_line == unpaid[i].person.children and can_be_split(pot)
  }

  claim result.sum(pot => pot.amount) == unpaid.sum(share => share.cents)
  claim every id: Int {
    result.sum(pot => times_due(pot.in_line, id))
      == unpaid.sum(share => times_due(share.person.children, id))
  }

  var pots = List<Pot>()
  for share in unpaid { pots.push(pool(previous, [share])) }
  pots
}

// Puts shares together, for the children of those who had them.
fn pool(previous: Split, unpaid: [Share]) -> Pot {
  proved require unpaid.size > 0 and every share in unpaid { can_be_passed_on(share) }
  claim result.amount == unpaid.sum(share => share.cents) and can_be_split(result)
  claim result.in_line == unpaid.flat_map(share => share.person.children)
  claim every id: Int {
    times_due(result.in_line, id) == unpaid.sum(share => times_due(share.person.children, id))
  }

  prove has_survivor(unpaid[0].person.children)
  Pot {
    amount: unpaid.sum(share => share.cents),
    part: previous.pot.part.part(unpaid.size, previous.shares.size),
    through: unpaid.map(share => share.person),
    in_line: unpaid.flat_map(share => share.person.children),
  }
}
