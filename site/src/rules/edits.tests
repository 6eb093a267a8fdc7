import ../helpers/ids
import ../helpers/samples { after, fraction, picked_as_saved }
import ./descent { Method }
import ./estate_file
import ./example { example }

fn edited(change: Edit) -> Estate { apply(example, change) }

fn outline(people: [Person]) -> Text {
  people
    .map(it => if it.children.is_empty() { it.name } else { "{it.name}({outline(it.children)})" })
    .join(" ")
}

test "a person is moved or removed with their whole branch" {
  expect outline(edited(:remove(ids.cora)).family) == "Ada(Eli) Ben(Farah) Dev"
  expect outline(edited(:move_person(ids.ivo, ids.ada, ids.eli)).family)
    == "Ada(Ivo(Jun Kit) Eli) Ben(Farah) Cora(Gus Hana) Dev"
  expect edited(:move_person(ids.cora, ids.jun, none)) == example
}

test "a debt moves to another class, but not to one that has gone" {
  moved = edited(:move_entry(ids.hospital, ids.funeral_and_fees, ids.legal_fees))
  expect moved.classes.map(it => it.entries.map(entry => entry.id)) == [
    [ids.funeral_home, ids.hospital, ids.legal_fees],
    [ids.income_tax],
    [ids.credit_card, ids.hosting],
    [ids.foundation, ids.priya, ids.code_club],
  ]
  expect edited(:move_entry(ids.hospital, 99, none)) == example
}

expect edited(:move_class(ids.gifts, ids.taxes)).classes.map(it => it.id)
  == [ids.funeral_and_fees, ids.gifts, ids.taxes, ids.other_debts]

expect apply(example, :add_entry(ids.apartment, none)) fails :past_limits

test "there can be eight generations, and 500 items" {
  var deep = example, parent = ids.jun
  for id in 100..105 {
    deep = apply(deep, :add_person(id, parent))
    parent = id
  }

  expect apply(deep, :add_person(105, parent)) fails :past_limits
  expect estate.read(estate.write(deep)) == deep
  expect estate_file.read(estate_file.write(deep, :by_generation)) == (deep, :by_generation)

  almost = Estate { assets: List.filled_by(499, id => Entry { id }), classes: [], family: [] }
  full = apply(almost, :add_person(almost.unused_id(), none))
  expect apply(full, :add_class(full.unused_id(), :debts)) fails :past_limits
}

fn contents(given: Estate) -> (List<Int>, List<Entry>, List<Person>) {
  (
    given.classes.map(it => it.id).sorted(),
    (given.assets + given.classes.flat_map(it => it.entries)).sorted_by(it => it.id),
    family.everyone(given.family).sorted_by(it => it.id),
  )
}

test "a move loses nothing" (id: u8, to: u8, before: u8) {
  (moved, target, next) = (Int(id % 30), Int(to % 30), Int(before % 30))
  for change in [
    Edit.move_entry(moved, target, next),
    :move_class(moved, next),
    :move_person(moved, target, next),
  ] {
    expect contents(edited(change)) == contents(example)
  }
}

test "after any edits, the estate reads back as it was saved" (
  changes: List<Edit>,
  method: Method,
) {
  var current = example
  for change in changes {
    current = apply(current, change) catch _ { continue }
  }

  expect estate.read(estate.write(current)) == current
  expect estate_file.read(estate_file.write(current, method)) == (current, method)
}

// Whether it's read neither from the browser's storage nor from a file.
fn is_refused(text: Str) -> Bool { estate.read(text) is none and estate_file.read(text) is none }

test "damaged text isn't read as an estate" {
  saved = estate.write(example)
  expect is_refused("\{}")
  expect is_refused(saved.replace("8400.00", "-8400.00"))
  expect is_refused(saved.replace("\"id\":{ids.savings},", "\"id\":{ids.apartment},"))
  expect estate_file.read(estate_file.write(example, :by_branch).replace("by_branch", "by_lot"))
    is none
}

fn saved_with_generations(count: Size) -> Text {
  var people = ""
  for id in 0..count { people.add("\{\"id\":{id},\"children\":[") }
  `{"assets":[],"classes":[],"family":[` + people + "]}".repeat(count + 1)
}

test "a file that's past the limits isn't read as an estate" {
  expect estate.read(saved_with_generations(8)) is not none
  expect estate_file.read(saved_with_generations(8)) is not none
  expect is_refused(saved_with_generations(each(9, 20_000)))

  crowded = Estate { assets: List.filled_by(501, id => Entry { id }), classes: [], family: [] }
  expect is_refused(estate.write(crowded))
}

fn takers(given: Estate) -> List<Text> {
  given.shares.map(share => share.find_taker(given.family)?.name else "nobody")
}

test "the parts can't come to more than the whole, even if a taker has died" (is_living: Bool) {
  given = after([
    :add_share(50),
    :set_part(50, fraction(2, 3)),
    :set_living(50, is_living),
    :add_share(51),
  ])
  expect given.shares[1].part.weight() == 0
  for part in [Part.percent(33.33), fraction(1, 3)] {
    expect apply(given, :set_part(51, part)).shares[1].part == part
  }

  expect apply(
    given,
    :set_part(51, each(Part.percent(33.34), fraction(1, 2))),
  ) fails :over_the_whole
}

test "a share follows the person who's picked, and keeps them and their ancestors in the tree" {
  given = after([:add_share(50), :set_taker(50, :picked(ids.ivo)), :rename(ids.ivo, "Ivan")])
  expect takers(given) == ["Ivan"]
  expect apply(given, :remove(each(ids.ivo, ids.cora))) fails :taker_missing(ids.ivo)
  expect takers(apply(given, :remove(ids.jun))) == ["Ivan"]

  moved = apply(given, :move_person(ids.ivo, ids.ada, none))
  expect takers(apply(moved, :remove(ids.cora))) == ["Ivan"]
  expect apply(moved, :remove(ids.ada)) fails :taker_missing(ids.ivo)
  expect apply(given, :set_taker(50, :picked(99))) fails :taker_missing(99)
}

test "shares are reordered, and a typed name lasts until someone is picked in its place" {
  given =
    after([:add_share(50), :rename(50, "Xia"), :add_share(51), :set_taker(51, :picked(ids.ada))])
  expect takers(apply(given, :move_share(51, 50))) == ["Ada", "Xia"]
  expect takers(apply(given, :move_share(50, none))) == ["Ada", "Xia"]
  expect takers(apply(given, :set_taker(99, :typed(TypedTaker {})))) == ["Xia", "Ada"]
  expect takers(apply(given, :set_taker(51, :typed(TypedTaker { name: "Yan" })))) == ["Xia", "Yan"]
  expect apply(given, :rename(51, "Yan")) == given
}

test "there can be 20 shares, which count towards the 500 items" {
  most = after(List.filled_by(20, i => Edit.add_share(50 + i)))
  expect apply(most, :add_share(70)) fails :too_many_shares
  expect apply(example, :add_share(ids.ada)) fails :past_limits

  almost = Estate { assets: List.filled_by(499, id => Entry { id }), classes: [], family: [] }
  full = apply(almost, :add_share(almost.unused_id()))
  expect apply(full, :add_share(full.unused_id())) fails :past_limits
}

fn saved_with_shares(shares: Str) -> Text {
  estate.write(example).replace(`"shares":[]`, "\"shares\":[{shares}]")
}

const two_shares =
  `{"id":50,"part":{"percent":12.50},"taker":{"typed":{"name":"Xia","is_living":false}}},`
    + `{"id":51,"part":{"fraction":{"top":2,"bottom":4}},"taker":`
    + picked_as_saved(ids.ivo)
    + "}"

test "shares are saved with their form, and an older estate has none" {
  given = after([
    :add_share(50), :set_part(50, :percent(12.5)), :rename(50, "Xia"), :set_living(50, false),
    :add_share(51), :set_part(51, fraction(2, 4)), :set_taker(51, :picked(ids.ivo)),
  ])
  expect estate.write(given) == saved_with_shares(two_shares)
  expect estate.read(estate.write(given)) == given
  expect estate_file.read(estate_file.write(given, :by_branch)) == (given, :by_branch)

  older = estate.write(example).replace(`,"shares":[]`, "")
  expect not older.contains("shares") and example.shares.is_empty()
  expect estate.read(older) == example and estate_file.read(older) == (example, :by_branch)
}

test "a file whose shares break the rules isn't read" {
  expect not is_refused(saved_with_shares(two_shares.replace("12.50", "50")))
  for (good, bad) in [
    ("12.50", "51"), ("12.50", "-1"), ("12.50", "12.345"), (`"top":2`, `"top":-2`),
    (`"bottom":4`, `"bottom":0`), (`"bottom":4`, `"bottom":21`), (`"id":51`, `"id":50`),
  ] {
    expect is_refused(saved_with_shares(two_shares.replace(good, bad)))
  }

  expect is_refused(saved_with_shares(two_shares.replace(`"id":50`, "\"id\":{ids.ada}")))
  for stranger in [99, ids.apartment, 50] {
    shares = two_shares.replace(picked_as_saved(ids.ivo), picked_as_saved(stranger))
    expect is_refused(saved_with_shares(shares))
  }

  expect is_refused(saved_with_shares(List.filled_by(21, i => "\{\"id\":{50 + i}}").join(",")))
}

fn ticked_ids(given: Estate) -> List<Int> {
  given.classes.flat_map(it => it.entries).filter(it => it.is_already_paid).map(it => it.id)
}

test "a tick is off at first, and stays when its line is edited or moved" {
  expect ticked_ids(edited(:add_entry(99, ids.gifts))).is_empty()
  ticked = after([
    :set_already_paid(ids.code_club, true),
    :rename(ids.code_club, "Chess club"),
    :set_amount(ids.code_club, 1.00),
    :move_entry(ids.code_club, ids.funeral_and_fees, ids.funeral_home),
    :set_kind(ids.funeral_and_fees, :gifts),
    :move_class(ids.funeral_and_fees, none),
  ])
  expect ticked_ids(ticked) == [ids.code_club]
  expect estate.read(estate.write(ticked)) == ticked
  expect estate_file.read(estate_file.write(ticked, :by_branch)) == (ticked, :by_branch)
  expect ticked_ids(apply(ticked, :set_already_paid(ids.code_club, false))).is_empty()
}

test "an estate that was kept or saved before there were ticks has none" {
  older = `{"assets":[],"family":[],"shares":[],"classes":[`
    + `{"id":1,"name":"","kind":"gifts","entries":[{"id":2,"name":"Xia","amount":5.00}]}]}`
  expect estate.read(older).map(it => ticked_ids(it).size) == 0
  expect estate_file.read(older).map(it => ticked_ids(it.0).size) == 0
}
