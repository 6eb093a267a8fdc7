import test_tabs { css, open_tab }
import ../helpers/driving { fill, open_estate }
import ../helpers/ids
import ../helpers/reading { lines_of }
import ../helpers/samples { with_ticks }
import ../rules/entries { Class, Entry }
import ../rules/estate { Estate }

with test_tabs

const slider = "What if the assets fetch less?"

test "Show me goes to where the gifts shrink" {
  tab = open_tab("/")
  expect tab.has_text(css(".what-if"), "Below $119,999.98, “Gifts in the will” falls short.")
  tab.click("Show me")
  expect tab.value(slider) == "41"
  expect tab.attribute(slider, "aria-valuetext") == "about 41%"
  expect tab.texts(css("output")) == ["about 41%"]
  expect tab.texts(css(".sum dt")) == ["Paid so far", "Remaining", "Whole estate, at about 41%"]
  expect tab.texts(css(".sum dd")) == ["$97,666.64", "$0.00", "$97,666.64"]
  expect lines_of(tab, "Payments") == [
    "Open Parser Foundation | $40,000.00 | $13,333.34 | $26,666.66",
    "Co-maintainer Priya | $20,000.00 | $6,666.67 | $13,333.33",
    "Library code club includes a leftover cent | $7,000.00 | $2,333.33 | $4,666.67",
    "Total | $67,000.00 | $22,333.34 | $44,666.66",
  ]
  expect tab.texts(css(".short .caption")) == ["about 66.7% paid"]
  expect tab.attribute(css(".basin.for-gifts .water"), "style") == "height: 66.7%;"
  expect tab.attribute(css(".short .compartment:last-child"), "style") == "flex-grow: 700000;"
  tab.click("Back to $240,000.00")
  expect tab.texts(css(".sum dd")) == ["$119,999.98", "$120,000.02", "$240,000.00"]
}

test "sliding down drops the family's steps, and sliding up returns to the same one" {
  tab = open_tab("/")
  tab.click("Step 8: Cora’s share passes down")
  tab.type(slider, "10")
  expect tab.is_visible("Step 6 of 6")
  expect tab.texts(css(".step-paid")) == ["$14,000.00", "$10,000.00", "$0.00", "$0.00"]
  expect tab.has_text(css(".what-if"), "The money runs out at “Taxes”.")
  tab.type(slider, "0")
  expect tab.texts(css(".sum dd")) == ["$0.00", "$0.00", "$0.00"]
  tab.type(slider, "150")
  expect tab.is_visible("Step 8 of 10")
}

test "the list of assets shows the supposed total below the real one" {
  tab = open_tab("/")
  tab.type(slider, "85")
  expect lines_of(tab, "Assets")[4..] == ["Total | $240,000.00", "If they fetch 85% | $204,000.00"]
}

test "an arrow key on the slider doesn't take a step" {
  tab = open_tab("/")
  tab.press_in(slider, "right")
  expect tab.is_visible("Step 1 of 10")
}

const mortgaged = Estate {
  assets: [Entry { id: 1, name: "House", amount: 850_000.00 }],
  classes: [
    Class { id: 2, name: "Mortgage", kind: :debts, entries: [Entry { id: 3, amount: 312_000.00 }] },
    Class {
      id: 4,
      name: "Gifts",
      kind: :gifts,
      entries: [
        Entry { id: 5, name: "Club", amount: 1_000.00 },
        Entry { id: 6, name: "Neighbor", amount: 500.00 },
      ],
    },
  ],
  family: [],
}

test "Show me shrinks a small last class, and not the large one before it" {
  tab = open_estate(mortgaged)
  expect tab.has_text(css(".what-if"), "Below $313,500.00, “Gifts” falls short.")
  tab.click("Show me")
  expect tab.texts(css(".stage h2")) == ["Gifts"]
  expect tab.value(slider) == "37"
  expect tab.texts(css(".sum dt")).last() == "Whole estate, at about 37%"
  expect tab.texts(css(".sum dd")).last() == "$313,000.00"
  expect tab.texts(css(".step-paid")) == ["$312,000.00", "$1,000.00"]
  expect lines_of(tab, "Payments") == [
    "Club includes a leftover cent | $1,000.00 | $333.33 | $666.67",
    "Neighbor | $500.00 | $166.67 | $333.33",
    "Total | $1,500.00 | $500.00 | $1,000.00",
  ]

  tab.click("Statement")
  expect lines_of(tab, "Summary").last() == "Whole estate |  |  | $850,000.00"
  tab.click("Step through")
  tab.type(slider, "38")
  expect tab.texts(css(".sum dt")).last() == "Whole estate, at 38%"
  expect tab.texts(css(".sum dd")).last() == "$323,000.00"
}

// The gifts' sum is $313,000.00, which is 99.8% of the first and half of the second.
test "Show me says about just when the percentage isn't exact, even where that's 100" {
  (assets, percentage) = each((313_500, "about 100%"), (626_000, "50%"))
  tab = open_estate(Estate {
    ..mortgaged,
    assets: [Entry { id: 1, amount: entries.Money.units(assets * 100) }],
  })

  tab.click("Show me")
  tab.click("Step 1: Gather the assets")
  expect lines_of(tab, "Assets").last() == "If they fetch {percentage} | $313,000.00"
  tab.click("Statement")
  expect tab.is_visible(
    "This uses the values that you entered, and not the what-if of {percentage}."
  )
  tab.click("Step through")
  tab.click("Back to ${assets.with_commas()}.00")
  expect tab.texts(css("output")) == ["100%"]
}

test "Show me's sum follows later edits, and never supposes more than was entered" {
  tab = open_estate(mortgaged)
  tab.click("Show me")
  for (field, typed, whole, percentage) in [
    ("Amount for Club", "2,500", "$314,000.00", "about 37%"),
    ("Amount for House", "300,000", "$300,000.00", "100%"),
    ("Amount for House", "0", "$0.00", "100%"),
  ] {
    tab.click("Enter")
    fill(tab, field, typed)
    tab.click("Step through")
    expect tab.texts(css(".sum dd")).last() == whole
    expect tab.texts(css("output")) == [percentage]
  }
}

test "ticks change no figure while there's enough, and apply with Show me" {
  tab = open_estate(with_ticks([ids.funeral_home, ids.code_club]))
  expect tab.texts(css(".sum dd")) == ["$0.00", "$240,000.00", "$240,000.00"]
  tab.click("Next step")
  expect tab.texts(css(".sum dd")) == ["$14,000.00", "$226,000.00", "$240,000.00"]
  expect lines_of(tab, "Payments")[0] == "Funeral home already paid | $8,400.00 | – | $8,400.00"
  tab.click("Step 5: Gifts in the will")
  expect tab.texts(css(".sum dd")) == ["$119,999.98", "$120,000.02", "$240,000.00"]
  club = "Library code club already paid | $7,000.00 | – | $7,000.00"
  expect lines_of(tab, "Payments")[2] == club

  tab.click("Show me")
  expect lines_of(tab, "Payments") == [
    "Open Parser Foundation includes a leftover cent | $40,000.00 | $14,888.89 | $25,111.11",
    "Co-maintainer Priya | $20,000.00 | $7,444.45 | $12,555.55",
    club,
    "Total | $67,000.00 | $22,333.34 | $44,666.66",
  ]
}

test "a tick applies with the slider, as far as the money that reaches its class" {
  tab = open_estate(with_ticks([ids.hosting]))
  tab.click("Step 4: Other debts")
  tab.type(slider, "18")
  expect lines_of(tab, "Payments") == [
    "Hospital | $21,480.00 | $8,225.09 | $13,254.91",
    "Credit card includes a leftover cent | $4,112.86 | $1,574.89 | $2,537.97",
    "Cloud hosting already paid | $1,676.62 | – | $1,676.62",
    "Total | $27,269.48 | $9,799.98 | $17,469.50",
  ]

  tab.type(slider, "11")
  expect lines_of(tab, "Payments") == [
    "Hospital | $21,480.00 | $21,480.00 | $0.00",
    "Credit card | $4,112.86 | $4,112.86 | $0.00",
    "Cloud hosting already paid, but not covered | $1,676.62 | $1,007.12 | $669.50",
    "Total | $27,269.48 | $26,599.98 | $669.50",
  ]
  expect tab.texts(css(".sum dd")) == ["$26,400.00", "$0.00", "$26,400.00"]
}
