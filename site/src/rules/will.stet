// The shares of the remainder that a will gives, as the executors enter them.
//
// This is how one gets from there to a person's total:
// 1. A `WillShare`, here, is a part and a taker, just as they're entered and saved.
// 2. apportionment.stet makes a `Stake` of each, with its taker looked up, and one more for the
//    rest. It then splits the remainder among the stakes, whatever the method.
// 3. portions.stet makes a `Portion` of each stake and its cents. That's paid to a living taker, or
//    else descent.stet passes it down, and each `Split` on the way gives a branch an `Allotment`.
// 4. totals.stet adds up all that the portions pay each person, which is their `Total`.
import json { Json }
import ./family { Person }
import ./parts { Part }

pub const most_shares = 20

pub data TypedTaker { name: Text = "", is_living: Bool = true }

// Someone who's picked from the family tree is known by their id, so their share follows them.
pub type Taker = typed(TypedTaker) | picked(Int)

pub data WillShare { key id: Int, part: Part = :percent(0), taker: Taker = :typed(TypedTaker {}) }
pub WillShare is Json

// A typed taker is a person who has no descendants, and has the id of their share.
pub spec fn is_taker(person: Person, share: WillShare, people: [Person]) -> Bool {
  match share.taker {
    :typed(typed) => person.id == share.id
      and person.name == typed.name
      and person.is_living == typed.is_living
      and person.children.is_empty()
    :picked(id) => person.id == id and family.is_in_tree(person, people)
  }
}

// Returns none if the share is for someone who isn't in the tree.
pub fn WillShare.find_taker(self, people: [Person]) -> Person? {
  claim if result is some(taker) { is_taker(taker, self, people) }

  match @taker {
    :typed(typed) => Person { id: @id, name: typed.name, is_living: typed.is_living }
    :picked(id) => family.find(people, id)
  }
}

spec fn typed_in(share: WillShare) -> [Person] {
  match share.taker {
    :typed(typed) => [Person { id: share.id, name: typed.name, is_living: typed.is_living }]
    :picked(_) => []
  }
}

// The typed takers, as if they were listed above the family's first generation.
pub spec fn everyone_named(shares: [WillShare], people: [Person]) -> [Person] {
  shares.flat_map(share => typed_in(share)) + people
}

pub proof fn typed_takers_have_share_ids(shares: [WillShare], people: [Person], id: Int) {
  claim everyone_named(shares, people).sum(it => family.members_with_id(it, id))
    <= shares.map(share => share.id).count_of(id) + people.sum(it => family.members_with_id(it, id))

  if shares.size > 0 {
    typed_takers_have_share_ids(shares[..shares.size - 1], people, id)
  }
}

pub fn typed_takers(shares: [WillShare]) -> List<Person> {
  claim result == shares.flat_map(share => typed_in(share))

  var takers = List<Person>()
  for share in shares {
    if share.taker is :typed(_) and share.find_taker([]) is some(taker) { takers.push(taker) }
  }

  takers
}

// Whether there are at most 20 shares, their parts come to no more than the whole, each picked
// taker is in the tree, and no two people have the same id.
pub spec fn are_sound(shares: [WillShare], people: [Person]) -> Bool {
  shares.size <= 20
    and shares.sum(share => share.part.weight()) <= parts.whole
    and (every share in shares {
      if share.taker is :picked(id) { people.sum(it => family.members_with_id(it, id)) > 0 }
    })
    and family.has_distinct_ids(everyone_named(shares, people))
}

// The weight of "the rest". It's negative if the parts come to more than the whole.
pub fn weight_left(shares: [WillShare]) -> Int {
  parts.whole - shares.sum(share => share.part.weight())
}
