// What it means to divide by branch or by generation. The claims of `divide` and `settle` use these
// definitions, and none of them is built into the page.
import ./descent { Method }
import ./family { Person, has_survivor }
import ./split { Allotment, Pot, Split }

// Whether `splits` are all the splits that divide `amount` among a family by this method.
pub spec fn is_division(amount: Int, people: [Person], method: Method, splits: [Split]) -> Bool {
  if not has_survivor(people) { return splits.size == 0 }
  splits.size > 0 and is_first_pot(splits[0].pot, amount, people) and are_called_for(method, splits)
}

spec fn is_first_pot(pot: Pot, amount: Int, people: [Person]) -> Bool {
  pot.amount == amount
    and pot.in_line == people
    and pot.through.is_empty()
    and pot.part.top == pot.part.bottom
}

// Whether the splits after the first are the ones that this method calls for.
pub spec fn are_called_for(method: Method, splits: [Split]) -> Bool {
  match method {
    :by_branch => every_pot_comes_down(splits)
      and every earlier in splits { passes_allotments_down(earlier, splits) }
    :by_generation => are_pooled_in_turn(splits)
  }
}

// By branch, the allotment of each person who has died is split among their own children.
pub spec fn passes_allotments_down(earlier: Split, splits: [Split]) -> Bool {
  every allotment in allotments_of_the_dead(earlier) {
    any next in splits { is_made_of(next.pot, earlier, [allotment]) }
  }
}

// And each split but the first is of one such allotment, from an earlier split.
pub spec fn every_pot_comes_down(splits: [Split]) -> Bool {
  every i in 1..splits.size {
    any earlier in splits[..i] { comes_from(splits[i].pot, earlier) }
  }
}

spec fn comes_from(pot: Pot, earlier: Split) -> Bool {
  any allotment in allotments_of_the_dead(earlier) { is_made_of(pot, earlier, [allotment]) }
}

// By generation, the allotments of the dead make the next split's pool, until there are none.
pub spec fn are_pooled_in_turn(splits: [Split]) -> Bool {
  every i, earlier in splits {
    if i + 1 < splits.size {
      is_made_of(splits[i + 1].pot, earlier, allotments_of_the_dead(earlier))
    } else {
      allotments_of_the_dead(earlier).size == 0
    }
  }
}

pub spec fn allotments_of_the_dead(division: Split) -> [Allotment] {
  division.allotments.filter(it => not it.person.is_living)
}

// Whether a pot holds just these allotments of an earlier split, for the children of those who had
// them.
pub spec fn is_made_of(pot: Pot, earlier: Split, allotments: [Allotment]) -> Bool {
  pot.amount == allotments.sum(it => it.cents)
    and pot.through == allotments.map(it => it.person)
    and pot.in_line == allotments.flat_map(it => it.person.children)
    and pot.part.is_part_of(earlier.pot.part, allotments.size, earlier.allotments.size)
}
