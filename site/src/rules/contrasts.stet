// What each person gets of the remainder by one method and by the other. All amounts here are in
// cents.
import big { Nat }
import ./apportionment { Apportionment }
import ./estate { Estate }
import ./family { Person }
import ./heirs
import ./portions { Portion }
import ./total_table { is_for, received }
import ./totals
import ./will

// `matters` says that the amounts differ, and not just because of leftover cents.
pub data Contrast {
  person: Person,
  parent: Person?,
  by_branch: Int,
  by_generation: Int,
  matters: Bool,
}

// How much more they get by generation.
pub fn Contrast.difference(self) -> Int {
  claim @by_branch + result == @by_generation

  @by_generation - @by_branch
}

// How much changes hands if one method is used in place of the other.
pub fn moved(compared: [Contrast]) -> Int {
  // It's all that the gainers gain. If both columns have the same total, the others lose as much.
  claim result == compared.sum(it => max(it.by_generation - it.by_branch, 0))
  claim if compared.sum(it => it.by_branch) == compared.sum(it => it.by_generation) {
    result == compared.sum(it => max(it.by_branch - it.by_generation, 0))
  }

  compared.sum(it => max(it.difference(), 0))
}

pub fn of_estate(given: Estate, apportioned: Apportionment) -> List<Contrast> {
  if apportioned.has_shares() {
    of_totals(given, apportioned)
  } else {
    of_heirs(apportioned.remainder, given.family)
  }
}

// With no shares there's a line for each heir, even if there's nothing for them.
pub fn of_heirs(remainder: Int, people: [Person]) -> List<Contrast> {
  claim if heirs.compare(remainder, people) returns pairs {
    result.map(it => (it.person, it.parent, it.by_branch, it.by_generation)) == pairs.map(
      it => (it.by_branch.heir, it.by_branch.parent, it.by_branch.cents, it.by_generation.cents)
    )
  }

  heirs.compare(remainder, people).map(it => Contrast {
    person: it.by_branch.heir,
    parent: it.by_branch.parent,
    by_branch: it.by_branch.cents,
    by_generation: it.by_generation.cents,
    matters: it.by_branch.cents != it.by_generation.cents
      and it.by_branch.part != it.by_generation.part,
  })
}

// With shares there's one for each person who's paid any by either method.
fn of_totals(given: Estate, apportioned: Apportionment) -> List<Contrast> {
  claim if will.are_sound(given.shares, given.family)
      and apportionment.are_the_stakes(apportioned.stakes, given.shares, given.family) {
    result.sum(it => it.by_branch) == apportioned.cents.sum()
      and result.sum(it => it.by_generation) == apportioned.cents.sum()
  }

  // Each column has the person's total by its own method.
  claim if portions.divide_each(apportioned, :by_branch) returns divided {
    every it in result {
      it.by_branch == divided.sum(portion => received(portion, it.person.id))
    }
  }

  claim if portions.divide_each(apportioned, :by_generation) returns divided {
    every it in result {
      it.by_generation == divided.sum(portion => received(portion, it.person.id))
    }
  }

  by_branch = portions.divide_each(apportioned, :by_branch)
  by_generation = portions.divide_each(apportioned, :by_generation)
  side_by_side(given, by_branch, by_generation)
}

fn side_by_side(given: Estate, by_branch: [Portion], by_generation: [Portion]) -> List<Contrast> {
  claim every it in result {
    it.by_branch == by_branch.sum(portion => received(portion, it.person.id))
      and it.by_generation == by_generation.sum(portion => received(portion, it.person.id))
  }

  claim every apportioned: Apportionment {
    if is_for(given, apportioned, by_branch) and is_for(given, apportioned, by_generation) {
      result.sum(it => it.by_branch) == apportioned.cents.sum()
        and result.sum(it => it.by_generation) == apportioned.cents.sum()
    }
  }

  (first, second) = (totals.of_everyone(given, by_branch), totals.of_everyone(given, by_generation))
  lines = List.filled_by(first.size, i => Contrast {
    person: first[i].person,
    parent: first[i].parent,
    by_branch: first[i].cents,
    by_generation: second[i].cents,
    matters: first[i].cents != second[i].cents
      and not has_same_part(first[i].person.id, by_branch, by_generation),
  })

  those_paid(lines)
}

fn those_paid(lines: [Contrast]) -> List<Contrast> {
  proved require every it in lines { it.by_branch >= 0 and it.by_generation >= 0 }
  claim every it in result { lines.has(it) }
  claim result.sum(it => it.by_branch) == lines.sum(it => it.by_branch)
  claim result.sum(it => it.by_generation) == lines.sum(it => it.by_generation)

  lines.filter(line => line.by_branch > 0 or line.by_generation > 0)
}

// A gain in one share can make up exactly for a loss in another, so this compares the sums.
fn has_same_part(id: Int, one: [Portion], other: [Portion]) -> Bool {
  (top, bottom) = weight_passed_to(id, one)
  (other_top, other_bottom) = weight_passed_to(id, other)
  top.mul(other_bottom) == other_top.mul(bottom)
}

// The top and the bottom of a sum of fractions, which may be too long for any fixed size.
fn weight_passed_to(id: Int, divided: [Portion]) -> (Nat, Nat) {
  var top = Nat.zero(), bottom = nat(1)
  for portion in divided {
    (_, part) = heirs.allotment_of(id, portion.splits) else continue
    top = top.mul(nat(part.bottom)).add(bottom.mul(nat(part.top)).mul(nat(portion.weight)))
    bottom = bottom.mul(nat(part.bottom))
  }

  (top, bottom)
}

fn nat(number: Int) -> Nat { Nat.from_u64(u64(number)) }
