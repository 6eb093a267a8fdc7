import ../helpers/ids
import ../helpers/samples { SmallClass, after, first_share_id, shares_of, small_estate, typed }
import ../rules/edits { Edit }
import ../rules/example { example }
import ../rules/parts { Part }
import ../rules/settlement
import ../rules/totals

const anyone_died =
  "Has anyone who is given a gift died? Each gift is counted here as if they were alive."

// The questions, apart from the last, which is always asked.
fn raised(total: u32, changes: [Edit]) -> List<Text> {
  given = after(changes)
  all = for_lawyer(given, settlement.settle(given, total, :by_branch))
  all[..all.size - 1]
}

expect raised(240_000_00, []) == [
  anyone_died,
  "Dividing by generation instead would move $20,000.00 between the heirs. Which method applies?",
]

expect raised(240_000_00, [:set_living(ids.ben, true)]) == [anyone_died]

expect raised(100_000_00, [])
  == ["The gifts fall $19,999.98 short. Does the will say which to reduce first?", anyone_died]

expect raised(100_000_00, [:move_class(ids.gifts, ids.other_debts)]) == [
  "Debts of $19,999.98 go unpaid. What must we do before we pay anyone?",
  "“Gifts in the will” is paid before “Other debts”. May a gift come before a debt?",
  anyone_died,
]

test "a gift is asked about by name if that's a dead person's, but a debt isn't" {
  renamed = [
    Edit.rename(ids.priya, "DEV"),
    :rename(ids.code_club, "Ada"),
    :rename(ids.hospital, "Ben"),
  ]
  expect raised(119_999_98, renamed) == [
    anyone_died,
    "A gift to someone who has died (Dev) is treated here like any other. Does it lapse, or pass to their family?",
  ]
}

expect raised(120_000_00, [:remove(ids.ada), :remove(ids.ben), :remove(ids.cora)])
  == [anyone_died, "Nobody in the family tree is alive. Who takes the remaining $0.02?"]

test "whatever the names or the money, it asks about deaths just when some gift is above zero" (
  classes: List<Class>,
  total: u32,
) {
  var has_gift = false
  for class in classes {
    for entry in class.entries {
      if class.kind == :gifts and entry.amount > 0 { has_gift = true }
    }
  }

  given = Estate { ..example, classes }
  asked = for_lawyer(given, settlement.settle(given, total, :by_branch))
  expect asked.count(question => question == anyone_died) == (if has_gift { 1 } else { 0 })
}

test "it asks about what was already paid just when too little reaches its class" {
  club = [Edit.set_already_paid(ids.code_club, true)]
  expect raised(59_999_98, club) == raised(59_999_98, [])
  expect raised(59_999_97, club)[0]
    == "Library code club was already paid $7,000.00, which is $0.01 more than reaches “Gifts in "
      + "the will”. These figures leave out that excess. Must it be paid back, and by whom?"
}

test "it asks about each class that was paid ahead of its turn" {
  asked = raised(
    20_000_00,
    [ids.credit_card, ids.hosting, ids.code_club].map(id => Edit.set_already_paid(id, true)),
  )
  expect asked[0].starts_with(
    "Credit card and Cloud hosting were already paid $5,789.48, which is $5,789.48 more"
  )
  expect asked[1].starts_with(
    "Library code club was already paid $7,000.00, which is $7,000.00 more"
  )
  expect asked[2..]
    == ["Debts of $27,210.50 go unpaid. What must we do before we pay anyone else?", anyone_died]
}

test "the sum that goes unpaid or falls short is what's owed to those who go without" (
  classes: List<SmallClass>,
  money: u16,
) {
  (given, total) = small_estate(classes, money)
  settled = settlement.settle(given, total, :by_branch)
  var debts = 0, gifts = 0
  for payout in settled.payouts {
    for index, line in payout.class.entries {
      received = if line.is_already_paid { line.amount.units } else { payout.payments[index] }
      owed = line.amount.units - received
      if payout.class.kind == :debts { debts += owed } else { gifts += owed }
    }
  }

  var expected = List<Text>()
  if debts > 0 {
    expected.push("Debts of {given.currency.format(debts)} go unpaid")
  } else if gifts > 0 {
    expected.push("The gifts fall {given.currency.format(gifts)} short")
  }

  openings = for_lawyer(given, settled).map(question => copy question.cut_text(". ").0)
  expect openings.filter(it => it.contains("unpaid") or it.contains("short")) == expected
}

// Those with the same number are one name. A blank one has none, and matches nothing.
table Spelling | text: Str    | number: Int? {
  zoe          | "Zoë"        | 1
  shouted      | "ZOË"        | 1
  two_marks    | "Zoe\u{308}" | 1
  unaccented   | "Zoe"        | 2
  in_full      | "Zoë Okafor" | 3
  blank        | ""           | none
}

data Named { spelling: Spelling, is_living: Bool }

test "each name that's paid as typed, and is also a dead person's, is asked about once" (
  tree: List<Named>,
  takers: List<(Named, Bool)>,
  remainder: u8,
) {
  // The tree is one line of descent, so that names are found at any depth.
  var people = List<Person>()
  for id, it in tree[..min(tree.size, 8)] {
    people = [Person { id, name: it.spelling.text, is_living: it.is_living, children: people }]
  }

  shares = shares_of(takers[..min(takers.size, 20)].map(((it, has_part)) => {
    (typed(it.spelling.text, is_living: it.is_living), Part.percent(if has_part { 5 } else { 0 }))
  }))

  given = Estate { assets: [], classes: [], family: people, shares }
  settled = settlement.settle(given, remainder, :by_branch)
  paid = totals.of_those_paid(given, settled.portions).filter(it => it.person.id >= first_share_id)
  asked = for_lawyer(given, settled).filter(question => question.contains("same person"))
  expected = Spelling.all.filter(spelling => {
    spelling.number is not none
      and paid.any(it => it.person.name == spelling.text)
      and tree[..min(tree.size, 8)].any(
        it => not it.is_living and it.spelling.number == spelling.number
      )
  })

  expect asked.size == expected.size
  for spelling in expected {
    expect asked.any(it => it.starts_with("Is {spelling.text}, who"))
  }
}
