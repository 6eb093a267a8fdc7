import test_tabs { css, open_tab }

with test_tabs

test "stepping forward pays each class, and the balance follows" {
  tab = open_tab("/")
  expect tab.texts(css(".sum dd")) == ["$0.00", "$240,000.00", "$240,000.00"]
  tab.click("Next step")
  tab.click("Next step")
  expect tab.texts(css(".stage hgroup *")) == ["Step 3 of 10", "Taxes"]
  expect tab.texts(css(".sum dd")) == ["$25,730.50", "$214,269.50", "$240,000.00"]
  expect tab.texts(css(".step-paid")) == ["$14,000.00", "$11,730.50"]
}

test "rewinding takes payments back" {
  tab = open_tab("/")
  tab.click("Step 10: Where it all went")
  expect tab.texts(css(".sum dd")) == ["$240,000.00", "$0.00", "$240,000.00"]
  tab.click("Step 3: Taxes")
  tab.click("Back")
  expect tab.texts(css(".sum dd")) == ["$14,000.00", "$226,000.00", "$240,000.00"]
}

test "the arrow keys step too, and stop at either end" {
  tab = open_tab("/")
  tab.press("left")
  expect tab.is_visible("Step 1 of 10")
  for _ in 0..12 { tab.press("right") }
  tab.press("left")
  expect tab.is_visible("Step 9 of 10")
}
