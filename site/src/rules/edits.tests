import ./descent { Method }
import ./estate_file
import ./example { example }

fn edited(change: Edit) -> Estate { apply(example, change) else panic("it was refused") }

fn outline(people: [Person]) -> Text {
  people
    .map(it => if it.children.is_empty() { it.name } else { "{it.name}({outline(it.children)})" })
    .join(" ")
}

test "a person is moved or removed with their whole branch" {
  expect outline(edited(:remove(22)).family) == "Ada(Eli) Ben(Farah) Dev"
  expect outline(edited(:move_person(25, 18, 19)).family)
    == "Ada(Ivo(Jun Kit) Eli) Ben(Farah) Cora(Gus Hana) Dev"
  expect edited(:move_person(22, 26, none)) == example
}

test "a debt moves to another class, but not to one that has gone" {
  moved = edited(:move_entry(11, 5, 7))
  expect moved.classes.map(it => it.entries.map(entry => entry.id))
    == [[6, 11, 7], [9], [12, 13], [15, 16, 17]]
  expect edited(:move_entry(11, 99, none)) == example
}

expect edited(:move_class(14, 8)).classes.map(it => it.id) == [5, 14, 8, 10]
expect apply(example, :add_entry(1, none)) is none

test "there can be eight generations, and 500 items" {
  var deep = example, parent = 26
  for id in 100..105 {
    deep = apply(deep, :add_person(id, parent)) else panic("it's within the limit")
    parent = id
  }

  expect apply(deep, :add_person(105, parent)) is none
  expect estate.read(estate.write(deep)) == deep
  expect estate_file.read(estate_file.write(deep, :by_generation)) == (deep, :by_generation)

  almost = Estate { assets: List.filled_by(499, id => Entry { id }), classes: [], family: [] }
  full = apply(almost, :add_person(almost.unused_id(), none)) else panic("it's within the limit")
  expect apply(full, :add_class(full.unused_id(), :debts)) is none
}

fn contents(given: Estate) -> (List<Int>, List<Entry>, List<Person>) {
  (
    given.classes.map(it => it.id).sorted(),
    (given.assets + given.classes.flat_map(it => it.entries)).sorted_by(it => it.id),
    family.everyone(given.family).sorted_by(it => it.id),
  )
}

test "a move loses nothing" (id: u8, to: u8, before: u8) {
  (moved, target, next) = (Int(id % 30), Int(to % 30), Int(before % 30))
  for change in [
    Edit.move_entry(moved, target, next),
    :move_class(moved, next),
    :move_person(moved, target, next),
  ] {
    expect contents(edited(change)) == contents(example)
  }
}

test "after any edits, the estate reads back as it was saved" (
  changes: List<Edit>,
  method: Method,
) {
  var current = example
  for change in changes { current = apply(current, change) else current }
  expect estate.read(estate.write(current)) == current
  expect estate_file.read(estate_file.write(current, method)) == (current, method)
}

// Whether it's read neither from the browser's storage nor from a file.
fn is_refused(text: Str) -> Bool { estate.read(text) is none and estate_file.read(text) is none }

test "damaged text isn't read as an estate" {
  saved = estate.write(example)
  expect is_refused("\{}")
  expect is_refused(saved.replace("8400.00", "-8400.00"))
  expect is_refused(saved.replace(`"id":2,`, `"id":1,`))
  expect estate_file.read(estate_file.write(example, :by_branch).replace("by_branch", "by_lot"))
    is none
}

fn saved_with_generations(count: Size) -> Text {
  var people = ""
  for id in 0..count { people.add("\{\"id\":{id},\"children\":[") }
  `{"assets":[],"classes":[],"family":[` + people + "]}".repeat(count + 1)
}

test "a file that's past the limits isn't read as an estate" {
  expect estate.read(saved_with_generations(8)) is not none
  expect estate_file.read(saved_with_generations(8)) is not none
  expect is_refused(saved_with_generations(each(9, 20_000)))

  crowded = Estate { assets: List.filled_by(501, id => Entry { id }), classes: [], family: [] }
  expect is_refused(estate.write(crowded))
}
