import ../helpers/samples { cora_eli_and_dev, fraction, shares_of, typed }
import ./example { example }
import ./parts { Part }
import ./will { Taker }

// The cents of each share, and then of the rest.
fn amounts(remainder: u32, given: [(Taker, Part)], people: [Person] = example.family) -> List<Int> {
  apportion(remainder, shares_of(given), people).cents
}

const ann: List<Person> = [Person { id: 1, name: "Ann" }]
const late_ann: List<Person> = [Person { id: 1, name: "Ann", is_living: false }]

test "each share takes its part, and the leftover cent goes to whichever lost the most" {
  given = shares_of([(typed("Tomas"), :percent(50)), (typed("Foundation"), :percent(10))])
  apportioned = apportion(120_000_02, given, example.family)
  expect apportioned.cents == [60_000_01, 12_000_00, 48_000_01]
  expect [0, 1, 2].map(i => apportioned.has_leftover_cent(i)) == [false, false, true]
  expect apportioned.paid() == 72_000_01
}

test "a share that fails goes to the others and the rest, in proportion" {
  expect amounts(120_000_02, [
    (typed("Tomas", is_living: false), :percent(50)),
    (typed("Foundation"), :percent(10)),
  ]) == [0, 24_000_00, 96_000_02]

  apportioned = apportion(120_000_02, cora_eli_and_dev().shares, example.family)
  expect apportioned.cents == [42_105_27, 12_631_58, 0, 65_263_17]
  expect apportioned.paid() == 12_631_58
}

test "thirds are exact, and a tie goes to whoever is listed first, with the rest last" {
  expect amounts(100_00, List.filled(3, (typed(""), fraction(1, 3))), people: ann)
    == [33_34, 33_33, 33_33, 0]
  expect amounts(100_00, List.filled(3, (typed(""), Part.percent(33.33))), people: ann)
    == [33_33, 33_33, 33_33, 1]

  halved = apportion(100_01, shares_of([(typed("Xia"), fraction(1, 2))]), ann)
  expect halved.cents == [50_01, 50_00]
  expect halved.tied_for_a_cent() == [halved.stakes[1]]
}

test "with nobody alive in the tree, the rest fails" {
  expect amounts(
    100_00,
    [(typed("Xia"), :percent(50)), (typed("Yan"), :percent(10))],
    people: late_ann,
  ) == [83_33, 16_67, 0]
}

test "if the parts that stand come to zero, it's the family's, or else it stays in the estate" {
  given: List<(Taker, Part)> = [
    (typed("Xia", is_living: false), :percent(100)),
    (typed("Yan"), :percent(0)),
  ]
  expect amounts(100_00, given, people: ann) == [0, 0, 100_00]
  expect amounts(100_00, given, people: late_ann) == [0, 0, 0]
  expect amounts(100_00, given[1..], people: []) == [0, 0]
}
