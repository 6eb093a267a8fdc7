import test_tabs { css, open_tab }
import ../helpers { lines_of, tiles }

with test_tabs

test "each heir's share is shown under both methods" {
  tab = open_tab("/")
  tab.click("Compare")
  expect lines_of(tab, "Comparison") == [
    "Ada | $40,000.01 | $40,000.01 | –",
    "Farah child of Ben | $40,000.01 | $20,000.01 | −$20,000.00",
    "Gus child of Cora | $13,333.34 | $20,000.00 | +$6,666.66",
    "Hana child of Cora | $13,333.33 | $20,000.00 | +$6,666.67",
    "Jun child of Ivo | $6,666.67 | $10,000.00 | +$3,333.33",
    "Kit child of Ivo | $6,666.66 | $10,000.00 | +$3,333.34",
    "Total | $120,000.02 | $120,000.02 | –",
  ]
  expect tiles(tab).filter(tile => tile.starts_with("Kit"))
    == ["Kit 1/18 $6,666.66", "Kit 1/12 $10,000.00"]
  expect tab.texts(css(".verdict")) == [
    "The choice moves $20,000.00 of the family’s $120,000.02. Dividing by branch gives more to "
      + "Farah. Dividing by generation gives more to Gus, Hana, Jun and Kit.",
  ]
}

test "a what-if is left out of the comparison, and out of a replay that starts there" {
  tab = open_tab("/")
  tab.click("Show me")
  tab.click("Compare")
  expect tab.is_visible("This uses the values that you entered, and not the what-if of about 41%.")
  expect lines_of(tab, "Comparison").last() == "Total | $120,000.02 | $120,000.02 | –"
  tab.click("Step through it by generation")
  expect tab.is_visible("Step 6 of 9")
  expect tab.texts(css(".sum dd")) == ["$159,999.99", "$80,000.01", "$240,000.00"]
}
