import test_tabs { css, open_tab }
import ../helpers { lines_of, tiles }

with test_tabs

test "stepping forward pays each class, and the balance follows" {
  tab = open_tab("/")
  expect tab.texts(css(".sum dd")) == ["$0.00", "$240,000.00", "$240,000.00"]
  tab.click("Next step")
  tab.click("Next step")
  expect tab.texts(css(".stage hgroup *")) == ["Step 3 of 10", "Taxes"]
  expect tab.texts(css(".sum dd")) == ["$25,730.50", "$214,269.50", "$240,000.00"]
  expect tab.texts(css(".step-paid")) == ["$14,000.00", "$11,730.50"]
}

test "rewinding takes payments back" {
  tab = open_tab("/")
  tab.click("Step 10: Where it all went")
  expect tab.texts(css(".sum dd")) == ["$240,000.00", "$0.00", "$240,000.00"]
  tab.click("Step 3: Taxes")
  tab.click("Back")
  expect tab.texts(css(".sum dd")) == ["$14,000.00", "$226,000.00", "$240,000.00"]
}

test "the arrow keys step too, and stop at either end" {
  tab = open_tab("/")
  tab.press("left")
  expect tab.is_visible("Step 1 of 10")
  for _ in 0..12 { tab.press("right") }
  tab.press("left")
  expect tab.is_visible("Step 9 of 10")
}

test "the first step lists the assets, and a class's step lists its payments" {
  tab = open_tab("/")
  expect lines_of(tab, "Assets") == [
    "Apartment, net of sale costs | $186,000.00",
    "Savings | $41,250.37",
    "Sponsorship balance | $8,914.20",
    "Domains and build servers | $3,835.43",
    "Total | $240,000.00",
  ]
  tab.click("Next step")
  expect lines_of(tab, "Payments") == [
    "Funeral home | $8,400.00 | – | $8,400.00",
    "Probate and legal fees | $5,600.00 | – | $5,600.00",
    "Total | $14,000.00 | – | $14,000.00",
  ]
}

test "the basins fill one at a time, as the estate drains" {
  tab = open_tab("/")
  tab.click(css(".basin-name", text: "Taxes"))
  expect tab.texts(css(".caption")) == [
    "$214,269.50",
    "Paid in full",
    "Paid in full",
    "$27,269.48 due",
    "$67,000.00 due",
    "Whatever is left",
  ]
  expect tab.attribute(css(".basin.for-estate .water"), "style") == "height: 89.3%;"
  expect tab.count(css(".basin.reached")) == 2
}

test "a dead heir's share passes down the tree, one split at a time" {
  tab = open_tab("/")
  tab.click("Step 8: Cora’s share passes down")
  expect tiles(tab) == [
    "Remainder $120,000.02",
    "Ada 1/3 $40,000.01",
    "Eli Ancestor still living",
    "Ben 1/3 Died · $40,000.01",
    "Farah 1/3 $40,000.01",
    "Cora 1/3 Died · $40,000.00",
    "Gus 1/9 $13,333.34",
    "Hana 1/9 $13,333.33",
    "Ivo 1/9 Died · $13,333.33",
    "Jun Living",
    "Kit Living",
    "Dev Died · no share",
  ]
  expect tab.count(css(".ribbon")) == 7
  expect lines_of(tab, "Shares") == [
    "Gus includes a leftover cent | 1/9 | – | $13,333.34",
    "Hana | 1/9 | – | $13,333.33",
    "Ivo | 1/9 | $13,333.33 | –",
  ]
  expect tab.texts(css(".sum dd")) == ["$226,666.67", "$13,333.33", "$240,000.00"]
}

test "the last step accounts for the whole estate" {
  tab = open_tab("/")
  tab.click("Step 10: Where it all went")
  expect lines_of(tab, "Outcome") == [
    "Funeral and fees | $14,000.00 | – | $14,000.00",
    "Taxes | $11,730.50 | – | $11,730.50",
    "Other debts | $27,269.48 | – | $27,269.48",
    "Gifts in the will | $67,000.00 | – | $67,000.00",
    "Family |  |  | $120,000.02",
    "Whole estate |  |  | $240,000.00",
  ]
}

test "changing the method rewinds to the family's first step" {
  tab = open_tab("/")
  tab.click("Step 10: Where it all went")
  tab.click("Rewind, and divide by generation")
  expect tab.is_visible("Step 6 of 9")
  tab.click("Next step")
  expect lines_of(tab, "Shares") == [
    "Farah includes a leftover cent | 1/6 | – | $20,000.01",
    "Gus | 1/6 | – | $20,000.00",
    "Hana | 1/6 | – | $20,000.00",
    "Ivo | 1/6 | $20,000.00 | –",
  ]
  expect tab.count(css(".pool")) == 1
}

test "choosing a method never skips ahead, and choosing it twice does nothing" {
  tab = open_tab("/")
  tab.click("by generation")
  expect tab.is_visible("Step 1 of 9")
  tab.click("Step 9: Where it all went")
  tab.click("by generation")
  expect tab.is_visible("Step 9 of 9")
}

test "the bar has a stretch for each step that's been taken, as wide as its part of the estate" {
  tab = open_tab("/")
  tab.click("Step 3: Taxes")
  widths = [2, 3, 4].map(n => tab.attribute(css(".bar span:nth-child({n})"), "style") else "")
  expect widths == ["width: 5.83%;", "width: 4.89%;", "width: 0%;"]
}

test "a ribbon is as thick as its part of the remainder" {
  tab = open_tab("/")
  tab.click("by generation")
  tab.click("Step 8: Ivo’s share passes down")

  // The whole remainder is 38 thick, and Jun and Kit each have a twelfth.
  thickness = tab.attribute(css("g:not(.earlier) > .ribbon:first-child"), "stroke-width")
  expect thickness?.to_float()?.to_fixed(2) == "3.17"
}
