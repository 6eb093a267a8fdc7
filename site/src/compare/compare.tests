import test_tabs { css, open_tab }
import ../helpers/driving { open_estate, save_elsewhere }
import ../helpers/reading { lines_of, tiles }
import ../helpers/samples { ben_and_cora, cora_eli_and_dev, tomas_and_the_foundation }
import ../rules/estate { Estate }

with test_tabs

test "each heir's share is shown under both methods" {
  tab = open_tab("/")
  tab.click("Compare")
  expect lines_of(tab, "Comparison") == [
    "Ada | $40,000.01 | $40,000.01 | –",
    "Farah child of Ben | $40,000.01 | $20,000.01 | −$20,000.00",
    "Gus child of Cora | $13,333.34 | $20,000.00 | +$6,666.66",
    "Hana child of Cora | $13,333.33 | $20,000.00 | +$6,666.67",
    "Jun child of Ivo | $6,666.67 | $10,000.00 | +$3,333.33",
    "Kit child of Ivo | $6,666.66 | $10,000.00 | +$3,333.34",
    "Total | $120,000.02 | $120,000.02 | –",
  ]
  expect tiles(tab).filter(tile => tile.starts_with("Kit"))
    == ["Kit 1/18 $6,666.66", "Kit 1/12 $10,000.00"]
  expect tab.texts(css(".verdict")) == [
    "The choice moves $20,000.00 of the family’s $120,000.02. Dividing by branch gives more to "
      + "Farah. Dividing by generation gives more to Gus, Hana, Jun and Kit.",
  ]
}

test "a what-if is left out of the comparison, and out of a replay that starts there" {
  tab = open_tab("/")
  tab.click("Show me")
  tab.click("Compare")
  expect tab.is_visible("This uses the values that you entered, and not the what-if of about 41%.")
  expect lines_of(tab, "Comparison").last() == "Total | $120,000.02 | $120,000.02 | –"
  tab.click("Step through it by generation")
  expect tab.is_visible("Step 6 of 9")
  expect tab.texts(css(".sum dd")) == ["$159,999.99", "$80,000.01", "$240,000.00"]
}

test "with shares, the table has each person's total, and the charts are of the rest" {
  tab = open_estate(tomas_and_the_foundation())
  tab.click("Compare")
  expect lines_of(tab, "Comparison")[..4] == [
    "Tomas | $60,000.01 | $60,000.01 | –",
    "Open Parser Foundation | $12,000.00 | $12,000.00 | –",
    "Ada | $16,000.01 | $16,000.01 | –",
    "Farah child of Ben | $16,000.00 | $8,000.00 | −$8,000.00",
  ]
  expect tab.texts(css(".verdict")) == [
    "The choice moves $8,000.00 of the remainder’s $120,000.02. Dividing by branch gives more to "
      + "Farah. Dividing by generation gives more to Gus, Hana, Jun and Kit.",
  ]
  expect tiles(tab).count(tile => tile == "The rest $48,000.01") == 2
  expect tab.texts(css(".scope"))
    == List.filled(2, Text("This chart and its fractions are of the rest, $48,000.01."))
}

test "what's moved is the same here and on the statement, and is of the totals" {
  tab = open_estate(cora_eli_and_dev())
  tab.click("Compare")
  expect lines_of(tab, "Comparison") == [
    "Ada | $21,754.39 | $21,754.39 | –",
    "Eli child of Ada | $12,631.58 | $12,631.58 | –",
    "Farah child of Ben | $21,754.39 | $10,877.20 | −$10,877.19",
    "Gus child of Cora | $21,286.56 | $24,912.29 | +$3,625.73",
    "Hana child of Cora | $21,286.55 | $24,912.28 | +$3,625.73",
    "Jun child of Ivo | $10,643.28 | $12,456.15 | +$1,812.87",
    "Kit child of Ivo | $10,643.27 | $12,456.13 | +$1,812.86",
    "Total | $120,000.02 | $120,000.02 | –",
  ]
  expect tab.has_text(css(".verdict"), "The choice moves $10,877.19 of")
  tab.click("Step through it by generation")
  expect tab.texts(css(".stage h2")) == ["Divide Cora’s share"]
  tab.click("Statement")
  expect tab.is_visible(
    "Dividing by branch instead would move $10,877.19 between the heirs. Which method applies?"
  )
}

test "if the rest is zero there are no charts, and with no remainder there's no table" {
  tab = open_estate(ben_and_cora())
  tab.click("Compare")
  expect tiles(tab).is_empty()
  expect lines_of(tab, "Comparison")[0] == "Farah child of Ben | $60,000.01 | $60,000.01 | –"
  expect tab.is_visible("For this family, the two methods agree to the cent.")

  save_elsewhere(tab, Estate { ..ben_and_cora(), assets: [] })
  expect lines_of(tab, "Comparison").is_empty()
  expect tab.is_visible(
    "Nothing is left for the shares or the family, so the method changes no payment."
  )
}
