// The changes that can be made to an estate. One to something that has gone does nothing.
import ./entries { Amount, Class, Entry, Kind }
import ./estate { Currency, Estate }
import ./family { Person }
import ./parts { Part }
import ./will { Taker, TypedTaker, WillShare }

// A `class` of none stands for the assets, a `parent` of none for the first generation, and a
// `before` of none for the end of the list.
pub type Edit =
  | rename_estate(Text)
  | set_currency(Currency)
  | add_entry(id: Int, class: Int?)
  | set_amount(id: Int, amount: Amount)
  | set_already_paid(id: Int, is_ticked: Bool)
  | move_entry(id: Int, class: Int, before: Int?)
  | add_class(id: Int, kind: Kind)
  | set_kind(id: Int, kind: Kind)
  | move_class(id: Int, before: Int?)
  | add_person(id: Int, parent: Int?)
  | set_living(id: Int, is_living: Bool)
  | move_person(id: Int, parent: Int?, before: Int?)
  | add_share(id: Int)
  | set_part(id: Int, part: Part)
  | set_taker(id: Int, taker: Taker)
  | move_share(id: Int, before: Int?)
  | rename(id: Int, name: Text)
  | remove(id: Int)

// Fails with the flaw that the change would leave in the estate, if any.
pub fn apply(given: Estate, change: Edit) -> Estate {
  claim if succeeds { family.has_distinct_ids(result.family) }
  claim if succeeds { will.are_sound(result.shares, result.family) }

  var changed = given
  match change {
    :rename_estate(name) => changed.name = name
    :set_currency(currency) => changed.currency = currency
    :add_entry(id, class) => insert_entry(edit changed, Entry { id }, class, none)
    :set_amount(id, amount) => change_entry(edit changed, id, it => it.amount = amount)
    :set_already_paid(id, is_ticked) =>
      change_entry(edit changed, id, it => it.is_already_paid = is_ticked)
    :move_entry(id, class, before) => move_entry(edit changed, id, class, before)
    :add_class(id, kind) => changed.classes.push(Class { id, kind })
    :set_kind(id, kind) => change_class(edit changed, id, it => it.kind = kind)
    :move_class(id, before) => move_before(edit changed.classes, id, before, it => it.id)
    :add_person(id, parent) => insert_person(edit changed.family, Person { id }, parent, none)
    :set_living(id, is_living) => set_living(edit changed, id, is_living)
    :move_person(id, parent, before) => move_person(edit changed.family, id, parent, before)
    :add_share(id) => changed.shares.push(WillShare { id })
    :set_part(id, part) => change_share(edit changed, id, it => it.part = part)
    :set_taker(id, taker) => change_share(edit changed, id, it => it.taker = taker)
    :move_share(id, before) => move_before(edit changed.shares, id, before, it => it.id)
    :rename(id, name) => rename(edit changed, id, name)
    :remove(id) => remove(edit changed, id)
  }

  if changed.flaw() is some(flaw) { fail flaw }
  changed
}

fn rename(edit given: Estate, id: Int, name: Str) {
  change_entry(edit given, id, it => it.name = name)
  change_class(edit given, id, it => it.name = name)
  change_person(edit given.family, id, it => it.name = name)
  change_typed_taker(edit given, id, it => it.name = name)
}

fn set_living(edit given: Estate, id: Int, is_living: Bool) {
  change_person(edit given.family, id, it => it.is_living = is_living)
  change_typed_taker(edit given, id, it => it.is_living = is_living)
}

fn remove(edit given: Estate, id: Int) {
  given.assets.retain(it => it.id != id)
  given.classes.retain(it => it.id != id)
  for edit class in given.classes { class.entries.retain(it => it.id != id) }
  remove_person(edit given.family, id)
  given.shares.retain(it => it.id != id)
}

fn change_entry(edit given: Estate, id: Int, change: fn(edit Entry)) {
  if edit given.assets.first_where(it => it.id == id) is some(asset) { change(edit asset) }
  for edit class in given.classes {
    if edit class.entries.first_where(it => it.id == id) is some(entry) { change(edit entry) }
  }
}

fn change_class(edit given: Estate, id: Int, change: fn(edit Class)) {
  if edit given.classes.first_where(it => it.id == id) is some(class) { change(edit class) }
}

fn insert_entry(edit given: Estate, entry: Entry, class: Int?, before: Int?) {
  id = class else return given.assets.push(entry)
  change_class(edit given, id, found => {
    insert_before(edit found.entries, entry, before, it => it.id)
  })
}

fn move_entry(edit given: Estate, id: Int, class: Int, before: Int?) {
  owed = given.classes.flat_map(it => it.entries)
  entry = owed.first_where(it => it.id == id) else return
  if not given.classes.any(it => it.id == class) { return }
  remove(edit given, id)
  insert_entry(edit given, entry, class, before)
}

fn change_share(edit given: Estate, id: Int, change: fn(edit WillShare)) {
  if edit given.shares.first_where(it => it.id == id) is some(share) { change(edit share) }
}

fn change_typed_taker(edit given: Estate, id: Int, change: fn(edit TypedTaker)) {
  change_share(edit given, id, it => {
    if edit it.taker is :typed(typed) { change(edit typed) }
  })
}

fn change_person(edit people: List<Person>, id: Int, change: fn(edit Person)) {
  for edit person in people {
    if person.id == id {
      change(edit person)
    } else {
      change_person(edit person.children, id, change)
    }
  }
}

fn remove_person(edit people: List<Person>, id: Int) {
  people.retain(person => person.id != id)
  for edit person in people { remove_person(edit person.children, id) }
}

fn insert_person(edit people: List<Person>, person: Person, parent: Int?, before: Int?) {
  id = parent else return insert_before(edit people, person, before, it => it.id)
  change_person(edit people, id, found => {
    insert_before(edit found.children, person, before, it => it.id)
  })
}

// Nobody can be moved into their own branch, since that branch moves with them.
fn move_person(edit people: List<Person>, id: Int, parent: Int?, before: Int?) {
  moved = family.find(people, id) else return
  var rest = people
  remove_person(edit rest, id)
  if parent is some(parent_id) and family.find(rest, parent_id) is none { return }
  insert_person(edit rest, moved, parent, before)
  people = rest
}

// Puts `item` before the one with that id, or else last.
fn insert_before<T>(edit items: List<T>, take item: T, before: Int?, id_of: fn(T) -> Int) {
  items.insert(items.find_where(it => id_of(it) == before) else items.size, item)
}

fn move_before<T>(edit items: List<T>, id: Int, before: Int?, id_of: fn(T) -> Int) {
  moved = items.remove(items.find_where(it => id_of(it) == id) else return)
  insert_before(edit items, moved, before, id_of)
}
