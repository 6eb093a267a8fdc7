import ./entries { Amount, Entry, Money }

fn class_of(cents: [Int], ticked: [Int] = []) -> Class {
  entries = List.filled_by(cents.size, i => Entry {
    id: i,
    amount: Money.units(cents[i]),
    is_already_paid: ticked.has(i),
  })

  Class { id: 0, kind: :gifts, entries }
}

fn payments_from(estate: u32, classes: [Class]) -> List<List<Int>> {
  pay_in_order(estate, classes).0.map(payout => payout.payments)
}

test "with enough money, every class is paid in full and the rest is left over" {
  (payouts, remainder) = pay_in_order(1000, [class_of([100, 200]), class_of([50])])
  expect payouts.map(payout => payout.payments) == [[100, 200], [50]]
  expect payouts.map(payout => payout.available) == [1000, 700]
  expect remainder == 650
}

test "the class where the money runs out is reduced, and later ones get nothing" {
  classes = [class_of([100]), class_of([300, 100]), class_of([1])]
  expect payments_from(300, classes) == [[100], [150, 50], [0]]
}

test "one cent short is enough to shut out the next class" {
  classes = [class_of([100, 100]), class_of([5])]
  expect payments_from(199, classes) == [[100, 99], [0]]
  expect payments_from(200, classes) == [[100, 100], [0]]
  expect payments_from(201, classes) == [[100, 100], [1]]
}

test "empty classes and an empty estate are no trouble" {
  expect payments_from(0, [class_of([]), class_of([0]), class_of([7])]) == [[], [0], [0]]
  expect pay_in_order(5, []).1 == 5
}

test "only a payment that was rounded up has a leftover cent" {
  reduced = pay_class(class_of([100, 200, 400]), 100)
  expect [0, 1, 2].map(i => reduced.has_leftover_cent(i)) == [false, true, false]
  expect reduced.shortfall() == 600
  expect not pay_class(class_of([100]), 500).has_leftover_cent(0)
}

test "there's no tie in a class that's paid in full, or is due nothing" {
  expect pay_class(class_of([50, 50]), 100).tied_for_a_cent().is_empty()
  expect pay_class(class_of([0, 0]), 100).tied_for_a_cent().is_empty()
}

test "a larger gift never gets less than a smaller one, unless only that one is ticked" (
  class: Class,
  available: u32,
) {
  payout = pay_class(class, available)
  for i, due in payout.due {
    for j, other in payout.due {
      if class.entries[j].is_already_paid and not class.entries[i].is_already_paid { continue }
      if due > other { expect payout.payments[i] >= payout.payments[j] }
    }
  }
}

const gifts: List<Int> = [40_000_00, 20_000_00, 7_000_00]

test "the ticked gifts are paid in full, and the others share what's left" {
  expect pay_class(class_of(gifts), 51_000_02).payments == [30_447_77, 15_223_89, 5_328_36]
  expect pay_class(class_of(gifts, ticked: [2]), 51_000_02).payments
    == [29_333_35, 14_666_67, 7_000_00]
  expect pay_class(class_of(gifts, ticked: [1, 2]), 51_000_02).payments
    == [24_000_02, 20_000_00, 7_000_00]
}

test "a ticked gift that's paid in full has no leftover cent, and ties with nobody" {
  payout = pay_class(class_of([50_00, 50_00, 50_00], ticked: [0]), 100_01)
  expect payout.payments == [50_00, 25_01, 25_00]
  expect [0, 1, 2].map(i => payout.has_leftover_cent(i)) == [false, true, false]
  expect payout.tied_for_a_cent().map(entry => entry.id) == [1, 2]
}

test "a tick takes nothing from an earlier class, and spends nothing that isn't there" {
  classes = [class_of([100]), class_of([50, 30, 10], ticked: [1, 2]), class_of([5], ticked: [0])]
  expect payments_from(99, classes) == [[99], [0, 0, 0], [0]]
  expect payments_from(120, classes) == [[100], [0, 15, 5], [0]]
  expect payments_from(139, classes) == [[100], [0, 29, 10], [0]]
  expect payments_from(140, classes) == [[100], [0, 30, 10], [0]]
  expect payments_from(141, classes) == [[100], [1, 30, 10], [0]]
}

// Hands out a cent at a time, to whichever line is furthest below its exact proportion.
fn plain_payments(lines: [(u8, Bool)], available: Int) -> List<Int> {
  var paid = List.filled(lines.size, 0)
  for is_ticked in [true, false] {
    members = List.filled_by(lines.size, i => i).filter(i => lines[i].1 == is_ticked)
    whole = members.sum(i => Int(lines[i].0))
    shared = min(whole, available - paid.sum())
    for _ in 0..shared {
      next =
        members.min_by(i => (paid[i] * whole - shared * lines[i].0, i)) else panic("one is due")
      paid[next] += 1
    }
  }

  paid
}

test "a class's payments match a plain model" (lines: List<(u8, Bool)>, money: u16) {
  due = lines.map(line => Int(line.0))
  ticked = List.filled_by(lines.size, i => Int(i)).filter(i => lines[i].1)
  available = money % (due.sum() + 2)
  expect pay_class(class_of(due, ticked: ticked), available).payments
    == plain_payments(lines, available)
}
