import ./entries { Amount, Entry, Money }

fn class_of(cents: [Int]) -> Class {
  entries = cents.map(units => Entry { id: 0, amount: Money.units(units) })
  Class { id: 0, kind: :gifts, entries }
}

fn payments_from(estate: u32, classes: [Class]) -> List<List<Int>> {
  pay_in_order(estate, classes).0.map(payout => payout.payments)
}

test "with enough money, every class is paid in full and the rest is left over" {
  (payouts, remainder) = pay_in_order(1000, [class_of([100, 200]), class_of([50])])
  expect payouts.map(payout => payout.payments) == [[100, 200], [50]]
  expect payouts.map(payout => payout.available) == [1000, 700]
  expect remainder == 650
}

test "the class where the money runs out is reduced, and later ones get nothing" {
  classes = [class_of([100]), class_of([300, 100]), class_of([1])]
  expect payments_from(300, classes) == [[100], [150, 50], [0]]
}

test "one cent short is enough to shut out the next class" {
  classes = [class_of([100, 100]), class_of([5])]
  expect payments_from(199, classes) == [[100, 99], [0]]
  expect payments_from(200, classes) == [[100, 100], [0]]
  expect payments_from(201, classes) == [[100, 100], [1]]
}

test "empty classes and an empty estate are no trouble" {
  expect payments_from(0, [class_of([]), class_of([0]), class_of([7])]) == [[], [0], [0]]
  expect pay_in_order(5, []).1 == 5
}

test "only a payment that was rounded up has a leftover cent" {
  reduced = pay_class(class_of([100, 200, 400]), 100)
  expect [0, 1, 2].map(i => reduced.has_leftover_cent(i)) == [false, true, false]
  expect reduced.shortfall() == 600
  expect not pay_class(class_of([100]), 500).has_leftover_cent(0)
}

test "there's no tie in a class that's paid in full, or is due nothing" {
  expect pay_class(class_of([50, 50]), 100).tied_for_a_cent().is_empty()
  expect pay_class(class_of([0, 0]), 100).tied_for_a_cent().is_empty()
}

test "a larger gift never gets less than a smaller one" (class: Class, available: u32) {
  payout = pay_class(class, available)
  for i, due in payout.due {
    for j, other in payout.due {
      if due > other { expect payout.payments[i] >= payout.payments[j] }
    }
  }
}
