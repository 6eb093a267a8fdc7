import ../helpers/ids
import ../helpers/reading { said_not_in_hand }
import ../helpers/samples {
  SmallClass, cora_eli_and_dev, example_with, fraction, small_estate, typed, with_ticks,
}
import ../rules/descent { Method }
import ../rules/entries { Class, Entry, Money }
import ../rules/estate { Estate }
import ../rules/example { example }
import ../rules/family { Person }
import ../rules/settlement

fn told(total: u32, position: Size, method: Method = :by_branch, given: Estate = example) -> Text {
  settled = settlement.settle(given, total, method)
  explain(settled.steps[position], settled, :dollar)
}

expect told(240_000_00, 2)
  == "This class is due $11,730.50, and there’s $226,000.00. It’s paid in full, leaving $214,269.50."

expect told(14_000_00, 2)
  == "This class is due $11,730.50, but there’s no money left, so it receives nothing."

// The exact shares of $43,000.02 are 25,671.6537, 12,835.8269 and 4,492.5394.
expect told(96_000_00, 4)
  == "This class is due $67,000.00, but there’s only $43,000.02, which is $23,999.98 short. "
    + "Each gift shrinks by the same proportion, to about 64.2% of what was due. Rounding down leaves "
    + "2 cents over, for Co-maintainer Priya and Library code club, who lost the most by it."

expect told(240_000_00, 5)
  == "Every class is paid, which leaves $120,000.02 for the family. Dev’s branch has no living "
    + "member, and takes no share. It makes 3 equal shares of $40,000.00, for Ada, Ben and Cora. "
    + "Rounding down leaves 2 cents over, for Ada and Ben, first in the family’s order. Ben and "
    + "Cora have died, so each of those shares will pass down its own branch."

expect told(240_000_00, 6)
  == "Ben has died, so $40,000.01 passes to Ben’s children. It all goes to Farah."

expect told(240_000_00, 6, method: :by_generation)
  == "Ben and Cora have died, so their shares make one pool of $80,000.01 for all their children. "
    + "It makes 4 equal shares of $20,000.00, for Farah, Gus, Hana and Ivo. Rounding down leaves "
    + "1 cent over, for Farah, first in the family’s order. Ivo has died, so that share will pass "
    + "down."

test "the last step says how the estate ended" {
  expect told(119_999_97, 5)
    == "The money ran out $0.01 short of the debts and gifts, so the family gets nothing."
  expect told(119_999_98, 5) == "Nothing is owed, and nothing is left for the family."
  expect told(120_000_00, 5, given: Estate { ..example, family: [] })
    == "Every class is paid, but the family tree has nobody alive to take the last $0.02."
}

test "every branch that's passed over is named" {
  family = example.family + [Person { id: example.unused_id(), name: "Eve", is_living: false }]
  expect told(240_000_00, 5, given: Estate { ..example, family })
    .contains("The branches of Dev and Eve have no living members, and take no share.")
}

// The gifts are to A, B, C and so on.
fn gifts_of(cents: [Int]) -> List<Entry> {
  List.filled_by(min(cents.size, 26), i => Entry {
    id: i,
    name: "{Char(u8('A' + i))}",
    amount: Money.units(cents[i]),
  })
}

fn with_only(gifts: [Entry]) -> Estate {
  Estate { assets: [], classes: [Class { id: -1, kind: :gifts, entries: gifts }], family: [] }
}

test "a cent that's won by being listed first is explained that way" {
  expect told(100, 1, given: with_only(gifts_of([50, 50, 50]))).ends_with(
    "leaves 1 cent over, for A, who lost the most by it. B and C tied for a cent, but a tie goes "
      + "to whoever is listed first."
  )
}

fn paid_to(gifts: [Entry], total: u32) -> List<Int> {
  settlement.settle(with_only(gifts), total, :by_branch).payouts[0].payments
}

// The gifts are small, so that ties are common.
test "those named as tied are just those who would get more by being listed first" (
  sizes: List<u8>,
  total: u8,
) {
  gifts = gifts_of(sizes.map(size => Int(size) % 7))
  available = u32(Int(total) % (entries.total(gifts) + 2))
  var tied = List<Text>()
  for index, paid in paid_to(gifts, available) {
    promoted = [gifts[index]] + gifts[..index] + gifts[index + 1..]
    if paid_to(promoted, available)[0] > paid { tied.push(gifts[index].name) }
  }

  said = told(available, 1, given: with_only(gifts))
  expect said.contains("listed first") == not tied.is_empty()
  if not tied.is_empty() { expect said.contains(". {names.list(tied)} tied for a cent") }
}

test "the shares' step says what fails, and who gets a leftover cent" {
  given = cora_eli_and_dev()
  expect told(240_000_00, 5, given: given)
    == "Every class is paid, which leaves $120,000.02 to share. Dev’s share fails, since Dev’s "
      + "branch has no living member. The parts that stand come to 19/20, so they split all of it "
      + "in proportion. Rounding down leaves 1 cent over, for the rest, which lost the most by it. "
      + "That pays $12,631.58 now, and $107,368.44 has yet to pass down the family tree."
  expect told(240_000_00, 6, given: given).starts_with(
    "Cora has died, so that share of the remainder, $42,105.27, passes to Cora’s children. It makes 3"
  )
  expect told(240_000_00, 8, given: given).starts_with("The rest, $65,263.17, is for the family.")
  expect told(119_999_97, 5, given: given)
    .ends_with("so nothing is left for the shares or the family.")

  expect told(119_999_99, 5, given: example_with([(typed("Xia"), fraction(1, 2))])).ends_with(
    "for Xia’s share, which lost the most by it. The rest tied for a cent, but a tie goes to "
      + "whoever is listed first."
  )
}

test "it says where the remainder goes when no part stands" {
  late = example_with([(typed("Xia", is_living: false), :percent(100))])
  with_nobody = Estate { ..late, family: [] }
  expect told(120_000_00, 5, given: late).ends_with(
    "Xia’s share fails, since Xia has died. The parts that stand come to zero, so the family takes "
      + "it all as the rest. It all has yet to pass down the family tree."
  )
  expect told(120_000_00, 5, given: with_nobody).ends_with(
    "The rest fails, since nobody in the family tree is alive. The parts that stand come to zero, "
      + "so it stays in the estate."
  )
  expect told(120_000_00, 6, given: with_nobody)
    == "Every class is paid, but no share takes the last $0.02, and the family tree has nobody alive."
}

test "a class that falls short names its ticked lines, and gives the others' percentage" {
  expect told(104_000_00, 4, given: with_ticks([ids.code_club]))
    == "This class is due $67,000.00, but there’s only $51,000.02, which is $15,999.98 short. "
      + "Library code club was already paid $7,000.00, which counts in full. That leaves "
      + "$44,000.02, so each other gift shrinks by the same proportion, to about 73.3% of what was "
      + "due. Rounding down leaves 1 cent over, for Open Parser Foundation, who lost the most by it."
}

expect told(240_000_00, 1, given: with_ticks([ids.funeral_home]))
  == "This class is due $14,000.00, and there’s $240,000.00. It’s paid in full, leaving "
    + "$226,000.00. Funeral home was already paid $8,400.00, which counts in full."

// What's said after the first sentence, of gifts of $50.00 each to A, B and C.
fn told_of_three(total: u32, ticked: [Int]) -> Text {
  given = with_ticks(ticked, given: with_only(gifts_of([50_00, 50_00, 50_00])))
  told(total, 1, given: given).cut_text(". ").1 else ""
}

test "a tie among the unticked gifts names both sides, and not the ticked one" {
  expect told_of_three(100_01, [0]).ends_with(
    "for B, who lost the most by it. B and C tied for a cent, but a tie goes to whoever is listed first."
  )
}

test "it says how much of what was already paid isn't covered" {
  expect told_of_three(50_00, [2])
    == "C was already paid $50.00, which counts in full. That leaves nothing for any other gift in "
      + "this class."
  expect told_of_three(49_99, [2])
    == "C was already paid $50.00, but $0.01 of that isn’t covered, so only $49.99 is counted here. "
      + "That leaves nothing for any other gift in this class."
  expect told_of_three(90_00, [0, 1, 2])
    == "A, B and C were already paid $150.00, but $60.00 of that isn’t covered, so only $90.00 is "
      + "counted here, shared in proportion."
  expect told_of_three(1, [1, 2])
    .contains("for B, who lost the most by it. B and C tied for a cent")
  expect told_of_three(0, [2])
    == "C was already paid $50.00, but none of that is covered, so it isn’t counted here."
}

test "what isn't in hand is said of a class's unticked lines, with the reason" {
  given = with_ticks([ids.hosting, ids.code_club])
  reason =
    "still to receive, $7,000.00 isn’t in hand, because it was already paid in a later class."
  expect told(43_000_00, 3, given: given)
    .ends_with(". Of the $15,592.88 that this class is {reason}")
  expect told(43_000_00, 5, given: given).ends_with(". Of all that the classes are {reason}")
}

fn dollars_if_any(cents: Int) -> Text {
  if cents == 0 { "" } else { Currency.dollar.format(cents) }
}

test "an executor who pays as the steps say is told of just the cents that they won't have" (
  classes: List<SmallClass>,
  money: u16,
) {
  (given, total) = small_estate(classes, money)
  var purse = total
  for line in given.classes.flat_map(class => class.entries) {
    if line.is_already_paid { purse -= line.amount.units }
  }

  // They hand over a cent at a time, and count those that the purse doesn't have.
  settled = settlement.settle(given, total, :by_branch)
  var lacked_in_all = 0
  for step in settled.steps {
    var lacked = 0
    if step is :pay(_, payout) {
      for index, line in payout.class.entries {
        if line.is_already_paid { continue }
        for _ in 0..payout.payments[index] {
          if purse > 0 { purse -= 1 } else { lacked += 1 }
        }
      }
    }

    lacked_in_all += lacked
    expect said_not_in_hand(explain(step, settled, :dollar))
      == dollars_if_any(if step == :finish { lacked_in_all } else { lacked })
  }

  expect purse >= settled.remainder or settled.remainder == 0
}
