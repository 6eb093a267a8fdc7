// The shares of the remainder that a will gives, as the executors enter them.
import json { Json }
import ./family { Person }
import ./parts { Part }

pub const most_shares = 20

pub data TypedTaker { name: Text = "", is_living: Bool = true }

// Someone who's picked from the family tree is known by their id, so their share follows them.
pub type Taker = typed(TypedTaker) | picked(Int)

pub data WillShare { key id: Int, part: Part = :percent(0), taker: Taker = :typed(TypedTaker {}) }
pub WillShare is Json

// A typed taker is a person who has no descendants, and has the id of their share.
pub spec fn is_taker(person: Person, share: WillShare, people: [Person]) -> Bool {
  match share.taker {
    :typed(typed) => person.id == share.id
      and person.name == typed.name
      and person.is_living == typed.is_living
      and person.children.is_empty()
    :picked(id) => person.id == id and family.is_in_tree(person, people)
  }
}

// Returns none if the share is for someone who isn't in the tree.
pub fn WillShare.find_taker(self, people: [Person]) -> Person? {
  claim if result is some(taker) { is_taker(taker, self, people) }

  match @taker {
    :typed(typed) => Person { id: @id, name: typed.name, is_living: typed.is_living }
    :picked(id) => family.find(people, id)
  }
}

pub fn typed_takers(shares: [WillShare]) -> List<Person> {
  shares.filter_map(share => if share.taker is :typed(_) { share.find_taker([]) } else { none })
}

// The weight of "the rest". It's negative if the parts come to more than the whole.
pub fn weight_left(shares: [WillShare]) -> Int {
  parts.whole - shares.sum(share => share.part.weight())
}
