import ../helpers/ids
import ../helpers/samples { example_with, fraction, shares_of }
import ./apportionment

fn contrasted(given: Estate, remainder: u32) -> List<Contrast> {
  of_estate(given, apportionment.apportion(remainder, given.shares, given.family))
}

test "someone who's paid by only one method has a line, and someone who's paid by neither has none" {
  given = example_with([(:picked(ids.eli), fraction(1, 2))])
  expect contrasted(given, 14).map(it => "{it.person.name} {it.by_branch} {it.by_generation}")
    == ["Ada 3 3", "Eli 7 7", "Farah 2 1", "Gus 1 1", "Hana 1 1", "Jun 0 1"]
}

fn living(id: Int) -> Person { Person { id } }

fn dead(id: Int, children: List<Person>) -> Person { Person { id, is_living: false, children } }

// By generation, the first heir falls from 1/4 to 1/6 of the share, and rises from 1/8 to 3/20 of
// the rest. If the share is 3/13, those cancel.
fn first_heir(top: Int, remainder: u32) -> Contrast {
  people = [
    dead(1, [dead(2, [living(3)]), dead(4, [living(5), living(6)]), living(7), living(8)]),
    dead(9, [dead(10, [living(11)])]),
  ]
  shares = shares_of([(:picked(1), fraction(top, 13))])
  contrasted(Estate { assets: [], classes: [], family: people, shares }, remainder)[0]
}

test "a gain in the rest that makes up exactly for a loss in a share leaves only leftover cents" {
  lines = List.filled_by(50, i => first_heir(3, u32(100_000 + i)))
  expect lines.any(line => line.difference() != 0) and not lines.any(line => line.matters)
  expect first_heir(each(2, 4), 100_000).matters
}
