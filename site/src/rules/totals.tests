import ./apportionment { fraction, shares_of, typed }
import ./descent { Method }
import ./example { example }
import ./parts { Part }
import ./settlement
import ./will { Taker }

// Lists each total as "name cents".
fn paid(given: [(Taker, Part)], method: Method, total: u32 = 240_000_00) -> List<Text> {
  shared = Estate { ..example, shares: shares_of(given) }
  lines = of_those_paid(shared, settlement.settle(shared, total, method).portions)
  lines.map(line => "{line.person.name} {line.cents}")
}

test "a person's total is of every share that reaches them, and of the rest" {
  given: List<(Taker, Part)> = [
    (:picked(22), fraction(1, 3)), (:picked(19), :percent(10)), (:picked(28), :percent(5)),
  ]
  expect paid(given, :by_branch) == [
    "Ada 2175439", "Eli 1263158", "Farah 2175439", "Gus 2128656", "Hana 2128655", "Jun 1064328",
    "Kit 1064327",
  ]
  expect paid(given, :by_generation) == [
    "Ada 2175439", "Eli 1263158", "Farah 1087720", "Gus 2491229", "Hana 2491228", "Jun 1245615",
    "Kit 1245613",
  ]
}

test "someone who's paid nothing has no line" (method: Method) {
  expect paid([(:picked(20), fraction(1, 2)), (:picked(22), fraction(1, 2))], method)
    == ["Farah 6000001", "Gus 2000001", "Hana 2000000", "Jun 1000000", "Kit 1000000"]
}

test "typed takers come first and are never matched by name, but a picked one has one line" {
  quarter = Part.percent(25)
  given: List<(Taker, Part)> = [
    (:picked(18), quarter),
    (typed("Ada"), quarter),
    (:picked(18), quarter),
    (typed("Ada"), quarter),
  ]
  expect paid(given, :by_branch, total: 120_000_98) == ["Ada 25", "Ada 25", "Ada 50"]
}
