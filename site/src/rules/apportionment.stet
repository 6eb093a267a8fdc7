// Splitting the remainder among the will's shares and the rest. All amounts here are in cents. The
// method of dividing a family plays no part in it.
import ./family { Person, has_survivor, living_members }
import ./parts
import ./rounding
import ./will { WillShare }

// A share with its taker, or the weight that the shares leave, with the family that it's for.
pub type Stake = share(WillShare, Person) | rest(Int, List<Person>)

pub fn Stake.weight(self) -> Int {
  match self {
    :share(share, _) => share.part.weight()
    :rest(weight, _) => weight
  }
}

// A typed taker has no descendants, so their branch is only them.
pub spec fn can_be_taken(stake: Stake) -> Bool {
  match stake {
    :share(_, taker) => living_members(taker) > 0
    :rest(_, people) => has_survivor(people)
  }
}

pub fn Stake.stands(self) -> Bool {
  claim result == can_be_taken(self)

  match self {
    :share(_, taker) => taker.has_living_member()
    :rest(_, people) => people.any(person => person.has_living_member())
  }
}

// The taker, if they're alive to be paid it themselves.
pub fn Stake.living_taker(self) -> read Person? {
  claim (result is not none) == (self is :share(_, taker) and taker.is_living)

  if self is :share(_, taker) and taker.is_living { taker } else { none }
}

// The first generation of those whom it passes down to.
pub fn Stake.in_line(self) -> [Person] {
  match self {
    :share(_, taker) => if taker.is_living { [] } else { taker.children }
    :rest(_, people) => people
  }
}

pub spec fn standing_weight(stake: Stake) -> Int {
  if not can_be_taken(stake) { return 0 }
  match stake {
    :share(share, _) => share.part.weight()
    :rest(weight, _) => weight
  }
}

// The parts that stand count. If those come to zero, it's all the family's, if any of them is
// alive.
pub spec fn weight_that_counts(stake: Stake, stakes: [Stake]) -> Int {
  if stakes.sum(standing_weight) > 0 { return standing_weight(stake) }
  if stake is :rest(_, _) and can_be_taken(stake) { parts.whole } else { 0 }
}

// Whether anyone can take the remainder: someone in the family, or by a part above zero.
pub spec fn has_a_taker(stakes: [Stake]) -> Bool {
  any stake in stakes {
    can_be_taken(stake) and (stake is :rest(_, _) or stake.weight() > 0)
  }
}

// `weights` and `cents` have an item for each stake. The rest is the last of those.
pub type Apportionment {
  pub readonly remainder: Int,
  pub readonly stakes: List<Stake>,
  pub readonly weights: List<Int>,
  pub readonly cents: List<Int>,
}
  claim @remainder >= 0 and @stakes.size > 0 and @cents.size == @stakes.size
  claim @weights == @stakes.map(stake => weight_that_counts(stake, @stakes))
  claim every weight in @weights { weight >= 0 }
  claim if @weights.sum() > 0 {
    rounding.is_in_proportion(@remainder, @weights, @cents)
  } else {
    @cents.sum() == 0
  }
  claim @cents.sum() == (if has_a_taker(@stakes) { @remainder } else { 0 })
  // Nobody is asked to pay in, and no cent is set aside where there's nobody alive to take it.
  claim every i, amount in @cents { amount >= 0 and (amount == 0 or can_be_taken(@stakes[i])) }

// Whether there's a stake for each share, in order and with its taker, and then one for the rest.
pub spec fn are_the_stakes(stakes: [Stake], given: [WillShare], people: [Person]) -> Bool {
  stakes.size == given.size + 1
    and (every i, share in given {
      stakes[i] is :share(listed, taker) and listed == share and will.is_taker(taker, share, people)
    })
    and stakes[given.size] is :rest(weight, heirs)
    and weight == parts.whole - given.sum(share => share.part.weight())
    and heirs == people
}

pub fn apportion(remainder: Int, given: [WillShare], people: [Person]) -> Apportionment {
  proved require remainder >= 0
  require will.weight_left(given) >= 0
  claim result.remainder == remainder and are_the_stakes(result.stakes, given, people)

  // While anyone in the family is alive, none of it is left in the estate.
  claim if has_survivor(people) { result.cents.sum() == remainder }

  stakes = stakes_of(given, people)
  weights = weights_that_count(stakes)
  cents = if weights.sum() > 0 {
    rounding.split_in_proportion(remainder, weights)
  } else {
    List.filled(stakes.size, 0)
  }

  Apportionment { remainder, stakes, weights, cents }
}

fn stakes_of(given: [WillShare], people: [Person]) -> List<Stake> {
  claim are_the_stakes(result, given, people)

  var stakes = List<Stake>()
  for share in given {
    taker = share.find_taker(people) else panic("a well-formed estate has each share's taker")
    stakes.push(:share(share, taker))
  }

  stakes.push(:rest(will.weight_left(given), people))
  stakes
}

fn weights_that_count(stakes: [Stake]) -> List<Int> {
  claim result == stakes.map(stake => weight_that_counts(stake, stakes))

  standing = stakes.map(stake => if stake.stands() { stake.weight() } else { 0 })
  if standing.sum() > 0 { return standing }
  stakes.map(stake => if stake is :rest(_, _) and stake.stands() { parts.whole } else { 0 })
}

// Each that stands is less than a cent from its exact proportion, and one that fails gets nothing.
pub proof fn each_gets_its_due(apportioned: Apportionment, i: Size) {
  require i < apportioned.stakes.size

  spec (stake, cents) = (apportioned.stakes[i], apportioned.cents[i])
  spec standing = apportioned.stakes.sum(standing_weight)
  claim if not can_be_taken(stake) { cents == 0 }
  claim if can_be_taken(stake) and standing > 0 {
    -standing < apportioned.remainder * stake.weight() - cents * standing < standing
  }

  if standing <= 0 { return }
  prove apportioned.weights == apportioned.stakes.map(standing_weight)
  rounding.is_within_a_cent(apportioned.remainder, apportioned.weights, apportioned.cents, i)
}

pub spec fn paid_at_once(apportioned: Apportionment) -> Int {
  claim result >= 0

  range_list(0, apportioned.stakes.size)
    .sum(i => if apportioned.stakes[i].living_taker() is none { 0 } else { apportioned.cents[i] })
}

// What it pays to takers who are alive. The other sums are yet to pass down.
pub fn Apportionment.paid(self) -> Int {
  claim result == paid_at_once(self)

  var paid = 0
  for i, stake in @stakes {
    if stake.living_taker() is not none { paid += @cents[i] }
  }

  paid
}

pub fn Apportionment.has_shares(self) -> Bool { @stakes.size > 1 }

pub fn Apportionment.has_leftover_cent(self, index: Size) -> Bool {
  require index < @stakes.size

  // It's true of just those who got a cent more than their proportion rounded down.
  claim if @weights.sum() > 0 {
    @cents[index] == @remainder * @weights[index] / @weights.sum() + (if result { 1 } else { 0 })
  } else {
    not result
  }

  proof rounding.is_rounded_up_or_down(@remainder, @weights, @cents, index)
  rounding.is_rounded_up(@weights, @cents, index)
}

pub fn Apportionment.tied_for_a_cent(self) -> List<Stake> {
  rounding.tied_for_a_cent(@weights, @cents).map(index => @stakes[index])
}
