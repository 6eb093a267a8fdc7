// The family tree. A family is a list of the people in its first generation.
import json { Json }

pub data Person {
  key id: Int,
  name: Text = "",
  is_living: Bool = true,
  children: List<Person> = [],
}

pub Person is Json

// How many people are alive in the branch that starts with this person.
pub spec fn living_members(person: Person) -> Int {
  claim result >= 0

  (if person.is_living { 1 } else { 0 }) + person.children.sum(child => living_members(child))
}

pub spec fn has_survivor(people: [Person]) -> Bool {
  any person in people { living_members(person) > 0 }
}

// An heir is someone who's alive, and has no living ancestor in the tree.
pub spec fn heirs_with_id(person: Person, id: Int) -> Int {
  claim 0 <= result <= living_members(person)

  if person.is_living {
    return if person.id == id { 1 } else { 0 }
  }

  person.children.sum(child => heirs_with_id(child, id))
}

// How many allotments these people's branches hold for the person with this id.
pub spec fn times_due(people: [Person], id: Int) -> Int {
  people.sum(person => heirs_with_id(person, id))
}

// The heirs among these people and their descendants, in the order of the tree, each with their
// parent.
pub spec fn heirs_among(people: [Person], parent: Person?) -> [(Person, Person?)] {
  people.flat_map(person => {
    alone = Person { ..person, children: [] }
    if person.is_living { [(alone, parent)] } else { heirs_among(person.children, alone) }
  })
}

// An allotment is set aside for each heir, and for each ancestor that it passes through on its way.
pub spec fn allottees_with_id(person: Person, id: Int) -> Int {
  claim heirs_with_id(person, id) <= result <= members_with_id(person, id)

  if living_members(person) == 0 { return 0 }
  below = if person.is_living {
    0
  } else {
    person.children.sum(child => allottees_with_id(child, id))
  }

  (if person.id == id { 1 } else { 0 }) + below
}

// How many allotments are set aside in these people's branches for the person with this id.
pub spec fn times_allotted(people: [Person], id: Int) -> Int {
  people.sum(person => allottees_with_id(person, id))
}

pub spec fn members_with_id(person: Person, id: Int) -> Int {
  claim result >= 0

  (if person.id == id { 1 } else { 0 }) + person.children.sum(child => members_with_id(child, id))
}

pub spec fn has_distinct_ids(people: [Person]) -> Bool {
  every id: Int { people.sum(person => members_with_id(person, id)) <= 1 }
}

// Whether this person or any of their descendants is alive.
pub fn Person.has_living_member(self) -> Bool {
  claim result == (living_members(self) > 0)
  claim terminates
  claim never panics except ["deep recursion"]

  if @is_living { return true }
  for child in @children {
    if child.has_living_member() { return true }
  }

  false
}

pub fn generations(people: [Person]) -> Int {
  people.map(person => 1 + generations(person.children)).max() else 0
}

// This person without their descendants, which is cheap to copy.
pub fn Person.alone(self) -> Person { Person { id: @id, name: @name, is_living: @is_living } }

// Lists each person alone, with parents before their children.
pub fn everyone(people: [Person]) -> List<Person> {
  claim every id: Int {
    result.count(person => person.id == id) == people.sum(person => members_with_id(person, id))
  }

  people.flat_map(person => [person.alone()] + everyone(person.children))
}

// These people and their descendants, in the order of the tree, each with their parent.
pub spec fn lineage(people: [Person], parent: Person?) -> [(Person, Person?)] {
  people.flat_map(person => {
    alone = Person { ..person, children: [] }
    [(alone, parent)] + lineage(person.children, alone)
  })
}

pub proof fn lineage_has_each_member(people: [Person], parent: Person?, id: Int) {
  claim lineage(people, parent).sum(it => if it.0.id == id { 1 } else { 0 })
    == people.sum(person => members_with_id(person, id))

  prove every person in people {
    lineage(person.children, Person { ..person, children: [] })
        .sum(it => if it.0.id == id { 1 } else { 0 })
      == person.children.sum(child => members_with_id(child, id))
  } by {
    lineage_has_each_member(person.children, Person { ..person, children: [] }, id)
  }
}

pub fn with_parents(people: [Person], parent: Person?) -> List<(Person, Person?)> {
  claim result == lineage(people, parent)

  var listed = List<(Person, Person?)>()
  for person in people {
    listed.push((person.alone(), parent))
    listed += with_parents(person.children, person.alone())
  }

  listed
}

pub spec fn is_in_tree(wanted: Person, people: [Person]) -> Bool {
  any person in people { person == wanted or is_in_tree(wanted, person.children) }
}

pub fn find(people: [Person], id: Int) -> Person? {
  claim match result {
    some(found) => found.id == id
      and is_in_tree(found, people)
      and people.sum(person => members_with_id(person, id)) > 0
    none => people.sum(person => members_with_id(person, id)) == 0
  }

  for person in people {
    if person.id == id { return person }
    if find(person.children, id) is some(found) { return found }
  }

  none
}
