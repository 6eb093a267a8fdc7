// Taking each share and the rest to the living. All amounts here are in cents.
import ./apportionment { Apportionment, Stake, paid_at_once }
import ./descent { Method }
import ./methods
import ./split { Split, paid_by }

// The money of the stake at `place`, and the splits that pass it down, which hold no other money.
pub type Portion {
  pub readonly place: Size,
  pub readonly stake: Stake,
  pub readonly weight: Int,
  pub readonly cents: Int,
  pub readonly splits: List<Split>,
}
  claim @cents >= 0
  // Either its taker is alive and is paid it, or its splits pay out every cent.
  claim @splits.sum(paid_by) == (if @stake.living_taker() is none { @cents } else { 0 })
  claim descent.reach_each_person_once(@splits, @stake.in_line())

// Whether it's the rest of an estate that has no shares.
pub fn Portion.is_whole_remainder(self) -> Bool { @place == 0 and @stake is :rest(_, _) }

// Splitting nothing would be tedious to step through.
pub fn Portion.splits_to_show(self) -> [Split] {
  if @cents > 0 { @splits } else { [] }
}

pub spec fn are_the_portions(portions: [Portion], apportioned: Apportionment) -> Bool {
  portions.size == apportioned.stakes.size and every i, portion in portions {
    portion.place == i
      and portion.stake == apportioned.stakes[i]
      and portion.weight == apportioned.weights[i]
      and portion.cents == apportioned.cents[i]
  }
}

pub spec fn is_divided(portion: Portion, method: Method) -> Bool {
  match portion.stake {
    :share(_, taker) if taker.is_living => portion.splits.is_empty()
    :share(_, taker) => methods.is_division(portion.cents, taker.children, method, portion.splits)
    :rest(_, people) => methods.is_division(portion.cents, people, method, portion.splits)
  }
}

pub spec fn passed_down(portions: [Portion]) -> Int {
  portions.sum(portion => portion.splits.sum(paid_by))
}

pub fn divide_each(apportioned: Apportionment, method: Method) -> List<Portion> {
  claim are_the_portions(result, apportioned)
  claim every portion in result { is_divided(portion, method) }
  claim paid_at_once(apportioned) + passed_down(result) == apportioned.cents.sum()

  List.filled_by(apportioned.stakes.size, place => {
    (stake, cents) = (apportioned.stakes[place], apportioned.cents[place])
    splits = descent.divide(cents, stake.in_line(), method)
    Portion { place, stake, weight: apportioned.weights[place], cents, splits }
  })
}
