import ../helpers/ids
import ../helpers/samples { after, club_ticked_and_edited, fraction }
import ./example { example }

fn edited(change: Edit) -> Estate { apply(example, change) }

fn outline(people: [Person]) -> Text {
  people
    .map(it => if it.children.is_empty() { it.name } else { "{it.name}({outline(it.children)})" })
    .join(" ")
}

test "a person is moved or removed with their whole branch" {
  expect outline(edited(:remove(ids.cora)).family) == "Ada(Eli) Ben(Farah) Dev"
  expect outline(edited(:move_person(ids.ivo, ids.ada, ids.eli)).family)
    == "Ada(Ivo(Jun Kit) Eli) Ben(Farah) Cora(Gus Hana) Dev"
  expect edited(:move_person(ids.cora, ids.jun, none)) == example
}

test "a debt moves to another class, but not to one that has gone" {
  moved = edited(:move_entry(ids.hospital, ids.funeral_and_fees, ids.legal_fees))
  expect moved.classes.map(it => it.entries.map(entry => entry.id)) == [
    [ids.funeral_home, ids.hospital, ids.legal_fees],
    [ids.income_tax],
    [ids.credit_card, ids.hosting],
    [ids.foundation, ids.priya, ids.code_club],
  ]
  expect edited(:move_entry(ids.hospital, 99, none)) == example
}

expect edited(:move_class(ids.gifts, ids.taxes)).classes.map(it => it.id)
  == [ids.funeral_and_fees, ids.gifts, ids.taxes, ids.other_debts]

expect apply(example, :add_entry(ids.apartment, none)) fails :repeated_id

test "there can be eight generations, and 500 items" {
  var deep = example, parent = ids.jun
  for id in 100..105 {
    deep = apply(deep, :add_person(id, parent))
    parent = id
  }

  expect apply(deep, :add_person(105, parent)) fails :past_limits

  almost = Estate { assets: List.filled_by(499, id => Entry { id }), classes: [], family: [] }
  full = apply(almost, :add_person(almost.unused_id(), none))
  expect apply(full, :add_class(full.unused_id(), :debts)) fails :past_limits
}

fn contents(given: Estate) -> (List<Int>, List<Entry>, List<Person>) {
  (
    given.classes.map(it => it.id).sorted(),
    (given.assets + given.classes.flat_map(it => it.entries)).sorted_by(it => it.id),
    family.everyone(given.family).sorted_by(it => it.id),
  )
}

test "a move loses nothing" (id: u8, to: u8, before: u8) {
  (moved, target, next) = (Int(id % 30), Int(to % 30), Int(before % 30))
  for change in [
    Edit.move_entry(moved, target, next),
    :move_class(moved, next),
    :move_person(moved, target, next),
  ] {
    expect contents(edited(change)) == contents(example)
  }
}

fn takers(given: Estate) -> List<Text> {
  given.shares.map(share => share.find_taker(given.family)?.name else "nobody")
}

test "the parts can't come to more than the whole, even if a taker has died" (is_living: Bool) {
  given = after([
    :add_share(50),
    :set_part(50, fraction(2, 3)),
    :set_living(50, is_living),
    :add_share(51),
  ])
  expect given.shares[1].part.weight() == 0
  for part in [Part.percent(33.33), fraction(1, 3)] {
    expect apply(given, :set_part(51, part)).shares[1].part == part
  }

  expect apply(
    given,
    :set_part(51, each(Part.percent(33.34), fraction(1, 2))),
  ) fails :over_the_whole
}

test "a share follows the person who's picked, and keeps them and their ancestors in the tree" {
  given = after([:add_share(50), :set_taker(50, :picked(ids.ivo)), :rename(ids.ivo, "Ivan")])
  expect takers(given) == ["Ivan"]
  expect apply(given, :remove(each(ids.ivo, ids.cora))) fails :taker_missing(ids.ivo)
  expect takers(apply(given, :remove(ids.jun))) == ["Ivan"]

  moved = apply(given, :move_person(ids.ivo, ids.ada, none))
  expect takers(apply(moved, :remove(ids.cora))) == ["Ivan"]
  expect apply(moved, :remove(ids.ada)) fails :taker_missing(ids.ivo)
  expect apply(given, :set_taker(50, :picked(99))) fails :taker_missing(99)
}

fn xia_and_ada() -> Estate {
  after([:add_share(50), :rename(50, "Xia"), :add_share(51), :set_taker(51, :picked(ids.ada))])
}

test "a share is moved before another, or to the end" {
  expect takers(apply(xia_and_ada(), :move_share(51, 50))) == ["Ada", "Xia"]
  expect takers(apply(xia_and_ada(), :move_share(50, none))) == ["Ada", "Xia"]
}

test "a new taker goes to just that share, and a picked one can't be renamed through it" {
  given = xia_and_ada()
  expect takers(apply(given, :set_taker(99, :typed(TypedTaker {})))) == ["Xia", "Ada"]
  expect takers(apply(given, :set_taker(51, :typed(TypedTaker { name: "Yan" })))) == ["Xia", "Yan"]
  expect apply(given, :rename(51, "Yan")) == given
}

test "there can be 20 shares, which count towards the 500 items" {
  most = after(List.filled_by(20, i => Edit.add_share(50 + i)))
  expect apply(most, :add_share(70)) fails :too_many_shares
  expect apply(example, :add_share(ids.ada)) fails :repeated_id

  almost = Estate { assets: List.filled_by(499, id => Entry { id }), classes: [], family: [] }
  full = apply(almost, :add_share(almost.unused_id()))
  expect apply(full, :add_share(full.unused_id())) fails :past_limits
}

fn ticked_ids(given: Estate) -> List<Int> {
  given.classes.flat_map(it => it.entries).filter(it => it.is_already_paid).map(it => it.id)
}

test "a tick is off at first, and stays when its line is edited or moved" {
  expect ticked_ids(edited(:add_entry(99, ids.gifts))).is_empty()
  ticked = club_ticked_and_edited()
  expect ticked_ids(ticked) == [ids.code_club]
  expect ticked_ids(apply(ticked, :set_already_paid(ids.code_club, false))).is_empty()
}
