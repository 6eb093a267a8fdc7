import test_tabs { css, open_tab }
import ../helpers { lines_of }

with test_tabs

test "stepping forward pays each class, and the balance follows" {
  tab = open_tab("/")
  expect tab.texts(css(".sum dd")) == ["$0.00", "$240,000.00", "$240,000.00"]
  tab.click("Next step")
  tab.click("Next step")
  expect tab.texts(css(".stage hgroup *")) == ["Step 3 of 10", "Taxes"]
  expect tab.texts(css(".sum dd")) == ["$25,730.50", "$214,269.50", "$240,000.00"]
  expect tab.texts(css(".step-paid")) == ["$14,000.00", "$11,730.50"]
}

test "rewinding takes payments back" {
  tab = open_tab("/")
  tab.click("Step 10: Where it all went")
  expect tab.texts(css(".sum dd")) == ["$240,000.00", "$0.00", "$240,000.00"]
  tab.click("Step 3: Taxes")
  tab.click("Back")
  expect tab.texts(css(".sum dd")) == ["$14,000.00", "$226,000.00", "$240,000.00"]
}

test "the arrow keys step too, and stop at either end" {
  tab = open_tab("/")
  tab.press("left")
  expect tab.is_visible("Step 1 of 10")
  for _ in 0..12 { tab.press("right") }
  tab.press("left")
  expect tab.is_visible("Step 9 of 10")
}

test "the first step lists the assets, and a class's step lists its payments" {
  tab = open_tab("/")
  expect lines_of(tab, "Assets") == [
    "Apartment, net of sale costs | $186,000.00",
    "Savings | $41,250.37",
    "Sponsorship balance | $8,914.20",
    "Domains and build servers | $3,835.43",
    "Total | $240,000.00",
  ]
  tab.click("Next step")
  expect lines_of(tab, "Payments") == [
    "Funeral home | $8,400.00 | – | $8,400.00",
    "Probate and legal fees | $5,600.00 | – | $5,600.00",
    "Total | $14,000.00 | – | $14,000.00",
  ]
}

test "the basins fill one at a time, as the estate drains" {
  tab = open_tab("/")
  tab.click(css(".basin-name", text: "Taxes"))
  expect tab.texts(css(".caption")) == [
    "$214,269.50",
    "Paid in full",
    "Paid in full",
    "$27,269.48 due",
    "$67,000.00 due",
    "Whatever is left",
  ]
  expect tab.attribute(css(".for-estate .water"), "style") == "height: 89.3%;"
  expect tab.count(css(".basin.reached")) == 2
}
