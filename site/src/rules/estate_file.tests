// Writing an estate and reading it back, both in a file and in the browser's storage.
import ../helpers/ids
import ../helpers/samples { after, club_ticked_and_edited, fraction, picked_as_saved }
import ./edits { Edit }
import ./entries { Entry }
import ./example { example }

fn expect_to_read_back(given: Estate, method: Method) {
  expect estate.read(estate.write(given)) == given
  expect read(write(given, method)) == (given, method)
}

test "after any edits, the estate reads back as it was saved" (
  changes: List<Edit>,
  method: Method,
) {
  var current = example
  for change in changes {
    current = edits.apply(current, change) catch _ { continue }
  }

  expect_to_read_back(current, method)
}

// Jun is in the third generation.
test "a family of eight generations reads back" {
  line = List.filled_by(5, i => Edit.add_person(100 + i, if i == 0 { ids.jun } else { 99 + i }))
  deep = after(line)
  expect family.generations(deep.family) == 8
  expect_to_read_back(deep, :by_generation)
}

test "a tick reads back" { expect_to_read_back(club_ticked_and_edited(), :by_branch) }

test "an estate that was kept or saved before there were ticks has none" {
  older = `{"assets":[],"family":[],"shares":[],"classes":[`
    + `{"id":1,"name":"","kind":"gifts","entries":[{"id":2,"name":"Xia","amount":5.00}]}]}`
  expect estate.read(older).map(it => it.classes[0].has_ticks()) == false
  expect read(older).map(it => it.0.classes[0].has_ticks()) == false
}

fn saved_with_shares(shares: Str) -> Text {
  estate.write(example).replace(`"shares":[]`, "\"shares\":[{shares}]")
}

const two_shares =
  `{"id":50,"part":{"percent":12.50},"taker":{"typed":{"name":"Xia","is_living":false}}},`
    + `{"id":51,"part":{"fraction":{"top":2,"bottom":4}},"taker":`
    + picked_as_saved(ids.ivo)
    + "}"

test "shares are saved with their form, and an older estate has none" {
  given = after([
    :add_share(50), :set_part(50, :percent(12.5)), :rename(50, "Xia"), :set_living(50, false),
    :add_share(51), :set_part(51, fraction(2, 4)), :set_taker(51, :picked(ids.ivo)),
  ])
  expect estate.write(given) == saved_with_shares(two_shares)
  expect_to_read_back(given, :by_branch)

  older = estate.write(example).replace(`,"shares":[]`, "")
  expect not older.contains("shares") and example.shares.is_empty()
  expect estate.read(older) == example and read(older) == (example, :by_branch)
}

// Whether it's read neither from the browser's storage nor from a file.
fn is_refused(text: Str) -> Bool { estate.read(text) is none and read(text) is none }

test "damaged text isn't read as an estate" {
  saved = estate.write(example)
  expect is_refused("\{}")
  expect is_refused(saved.replace("8400.00", "-8400.00"))
  expect is_refused(saved.replace("\"id\":{ids.savings},", "\"id\":{ids.apartment},"))
  expect read(write(example, :by_branch).replace("by_branch", "by_lot")) is none
}

fn saved_with_generations(count: Size) -> Text {
  var people = ""
  for id in 0..count { people.add("\{\"id\":{id},\"children\":[") }
  `{"assets":[],"classes":[],"family":[` + people + "]}".repeat(count + 1)
}

test "a file that's past the limits isn't read as an estate" {
  expect estate.read(saved_with_generations(8)) is not none
  expect read(saved_with_generations(8)) is not none
  expect is_refused(saved_with_generations(each(9, 20_000)))

  crowded = Estate { assets: List.filled_by(501, id => Entry { id }), classes: [], family: [] }
  expect is_refused(estate.write(crowded))
}

test "a file whose shares break the rules isn't read" {
  expect not is_refused(saved_with_shares(two_shares.replace("12.50", "50")))
  for (good, bad) in [
    ("12.50", "51"), ("12.50", "-1"), ("12.50", "12.345"), (`"top":2`, `"top":-2`),
    (`"bottom":4`, `"bottom":0`), (`"bottom":4`, `"bottom":21`), (`"id":51`, `"id":50`),
  ] {
    expect is_refused(saved_with_shares(two_shares.replace(good, bad)))
  }

  expect is_refused(saved_with_shares(two_shares.replace(`"id":50`, "\"id\":{ids.ada}")))
  for stranger in [99, ids.apartment, 50] {
    shares = two_shares.replace(picked_as_saved(ids.ivo), picked_as_saved(stranger))
    expect is_refused(saved_with_shares(shares))
  }

  expect is_refused(saved_with_shares(List.filled_by(21, i => "\{\"id\":{50 + i}}").join(",")))
}
