// The arithmetic is still exact for the estates at the limits.
import ../helpers/extremes { largest_entries, most_amount, most_steps, widest_and_deepest }
import ../helpers/samples { fraction, shares_of }
import ./contrasts
import ./descent { Method }
import ./entries { Amount, Class }
import ./estate { Estate, most_items }
import ./family { Person }
import ./heirs
import ./settlement { settle }
import ./what_if
import ./will { Taker }

// The first and the last heir of the last generation, each as "part cents".
fn youngest(given: Estate, method: Method) -> List<Text> {
  expect given.is_well_formed()
  settled = settle(given, entries.total(given.assets), method)
  lines = heirs.inheritances(given.family, settled.rest().splits)
  ["Person 8.1", "Person 8.63"].map(name => {
    line = lines.first_where(it => it.heir.name == name) else panic("they're an heir")
    "{line.part.text()} {line.cents}"
  })
}

// The generations have 62, 62, 62, 62, 62, 63, 63 and 63 people, and 27 cents reach the last.
test "the smallest fraction that the limits allow is exact" {
  expect youngest(widest_and_deepest(1), each(Method.by_branch, Method.by_generation))
    == ["1/229076266243104 1", "1/229076266243104 0"]
}

// Five shares are pooled seven times, and five has no factor in common with 62 or 63.
test "a pooled fraction that never cancels is exact" {
  expect youngest(widest_and_deepest(5), :by_generation)
    == ["78125/229076266243104 34105", "78125/229076266243104 34104"]
}

test "the most assets, at the highest what-if, are added up exactly" {
  given = Estate { assets: largest_entries(0, most_items), classes: [], family: [] }
  expect given.is_well_formed()
  settled =
    settle(given, what_if.scale(entries.total(given.assets), what_if.most_percent), :by_branch)
  expect settled.balance_after(settled.last_position()).remaining == 749_999_999_999_992_50
}

test "the most debts are reduced exactly by the most assets that fall short of them" {
  debts = largest_entries(most_items, most_items / 2)
  given = Estate {
    assets: largest_entries(0, debts.size - 1),
    classes: [Class { id: -1, kind: :debts, entries: debts }],
    family: [],
  }

  // Each of 250 is due 99,999,999,999,999 cents, and 249/250 of that is 99,599,999,999,999.004.
  expect given.is_well_formed()
  total = entries.total(given.assets)
  payout = settle(given, total, :by_branch).payouts[0]
  expect payout.payments == [995_999_999_999_99 + 1] + List.filled(249, 995_999_999_999_99)
  expect payout.has_leftover_cent(0) and not payout.has_leftover_cent(1)
  expect payout.tied_for_a_cent() == debts[1..]
  expect what_if.suppose(:shortfall, total, [payout])
    == what_if.Supposed { cents: 166_666_666_666_665_00, percent: 67, is_rounded: true }
}

test "no amount is larger than the one that these tests use" {
  expect Amount.of(most_amount + 0.01) is none
}

test "the most shares, passing down in the most steps, add up exactly" {
  set_time_limit(120s)
  given = most_steps()
  expect given.is_well_formed()
  settled = settle(given, entries.total(given.assets), :by_branch)
  expect settled.steps.size == 3 + 21 * 239 + 1
  compared = contrasts.of_estate(given, settled.apportioned)
  expect compared.size == 239 and compared.all(it => it.matters)
  expect compared.sum(it => it.by_branch) == settled.total
  expect compared.sum(it => it.by_generation) == settled.total
}

// The amounts were worked out separately, with exact fractions.
test "the most assets are shared exactly in parts that have no factor in common" {
  parts_given = [7, 9, 11, 13, 16, 17, 19].map(bottom => fraction(1, bottom)) + [:percent(0.01)]
  given = Estate {
    assets: largest_entries(0, most_items - 9),
    classes: [],
    family: [Person { id: -1 }],
    shares: shares_of(parts_given.map(part => (Taker.picked(-1), part))),
  }

  expect given.is_well_formed()
  total = what_if.scale(entries.total(given.assets), what_if.most_percent)
  expect settle(given, total, :by_branch).apportioned.cents == [
    105_214_285_714_284_66, 81_833_333_333_332_51, 66_954_545_454_544_79, 56_653_846_153_845_59,
    46_031_249_999_999_54, 43_323_529_411_764_27, 38_763_157_894_736_45, 73_650_000_000_00,
    297_652_402_037_484_82,
  ]
}
