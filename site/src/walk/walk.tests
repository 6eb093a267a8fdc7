import test_tabs { BrowserTab, css, open_tab }
import ../helpers/driving { add_typed_share, open_entry, open_estate, open_with_savings, tick_box }
import ../helpers/reading {
  explanation_of, lines_of, not_in_hand_on_statement, said_not_in_hand, tiles,
}
import ../helpers/samples { ben_and_cora, cora_eli_and_dev, tomas_and_the_foundation }

with test_tabs

test "stepping forward pays each class, and the balance follows" {
  tab = open_tab("/")
  expect tab.texts(css(".sum dd")) == ["$0.00", "$240,000.00", "$240,000.00"]
  tab.click("Next step")
  tab.click("Next step")
  expect tab.texts(css(".stage hgroup *")) == ["Step 3 of 10", "Taxes"]
  expect tab.texts(css(".sum dd")) == ["$25,730.50", "$214,269.50", "$240,000.00"]
  expect tab.texts(css(".step-paid")) == ["$14,000.00", "$11,730.50"]
}

test "rewinding takes payments back" {
  tab = open_tab("/")
  tab.click("Step 10: Where it all went")
  expect tab.texts(css(".sum dd")) == ["$240,000.00", "$0.00", "$240,000.00"]
  tab.click("Step 3: Taxes")
  tab.click("Back")
  expect tab.texts(css(".sum dd")) == ["$14,000.00", "$226,000.00", "$240,000.00"]
}

test "the arrow keys step too, and stop at either end" {
  tab = open_tab("/")
  tab.press("left")
  expect tab.is_visible("Step 1 of 10")
  for _ in 0..12 { tab.press("right") }
  tab.press("left")
  expect tab.is_visible("Step 9 of 10")
}

test "the first step lists the assets, and a class's step lists its payments" {
  tab = open_tab("/")
  expect lines_of(tab, "Assets") == [
    "Apartment, net of sale costs | $186,000.00",
    "Savings | $41,250.37",
    "Sponsorship balance | $8,914.20",
    "Domains and build servers | $3,835.43",
    "Total | $240,000.00",
  ]
  tab.click("Next step")
  expect lines_of(tab, "Payments") == [
    "Funeral home | $8,400.00 | – | $8,400.00",
    "Probate and legal fees | $5,600.00 | – | $5,600.00",
    "Total | $14,000.00 | – | $14,000.00",
  ]
}

test "the basins fill one at a time, as the estate drains" {
  tab = open_tab("/")
  tab.click(css(".basin-name", text: "Taxes"))
  expect tab.texts(css(".caption")) == [
    "$214,269.50",
    "Paid in full",
    "Paid in full",
    "$27,269.48 due",
    "$67,000.00 due",
    "Whatever is left",
  ]
  expect tab.attribute(css(".basin.for-estate .water"), "style") == "height: 89.3%;"
  expect tab.count(css(".basin.reached")) == 2
}

test "a dead heir's share passes down the tree, one split at a time" {
  tab = open_tab("/")
  tab.click("Step 8: Cora’s share passes down")
  expect tiles(tab) == [
    "Remainder $120,000.02",
    "Ada 1/3 $40,000.01",
    "Eli Ancestor still living",
    "Ben 1/3 Died · $40,000.01",
    "Farah 1/3 $40,000.01",
    "Cora 1/3 Died · $40,000.00",
    "Gus 1/9 $13,333.34",
    "Hana 1/9 $13,333.33",
    "Ivo 1/9 Died · $13,333.33",
    "Jun Living",
    "Kit Living",
    "Dev Died · no share",
  ]
  expect tab.count(css(".ribbon")) == 7
  expect lines_of(tab, "Shares") == [
    "Gus includes a leftover cent | 1/9 | – | $13,333.34",
    "Hana | 1/9 | – | $13,333.33",
    "Ivo | 1/9 | $13,333.33 | –",
  ]
  expect tab.texts(css(".sum dd")) == ["$226,666.67", "$13,333.33", "$240,000.00"]
}

test "the last step accounts for the whole estate" {
  tab = open_tab("/")
  tab.click("Step 10: Where it all went")
  expect lines_of(tab, "Outcome") == [
    "Funeral and fees | $14,000.00 | – | $14,000.00",
    "Taxes | $11,730.50 | – | $11,730.50",
    "Other debts | $27,269.48 | – | $27,269.48",
    "Gifts in the will | $67,000.00 | – | $67,000.00",
    "Family |  |  | $120,000.02",
    "Whole estate |  |  | $240,000.00",
  ]
}

test "changing the method rewinds to the family's first step" {
  tab = open_tab("/")
  tab.click("Step 10: Where it all went")
  tab.click("Rewind, and divide by generation")
  expect tab.is_visible("Step 6 of 9")
  tab.click("Next step")
  expect lines_of(tab, "Shares") == [
    "Farah includes a leftover cent | 1/6 | – | $20,000.01",
    "Gus | 1/6 | – | $20,000.00",
    "Hana | 1/6 | – | $20,000.00",
    "Ivo | 1/6 | $20,000.00 | –",
  ]
  expect tab.count(css(".pool")) == 1
}

test "choosing a method never skips ahead, and choosing it twice does nothing" {
  tab = open_tab("/")
  tab.click("by generation")
  expect tab.is_visible("Step 1 of 9")
  tab.click("Step 9: Where it all went")
  tab.click("by generation")
  expect tab.is_visible("Step 9 of 9")
}

test "the bar has a stretch for each step that's been taken, as wide as its part of the estate" {
  tab = open_tab("/")
  tab.click("Step 3: Taxes")
  widths = [2, 3, 4].map(n => tab.attribute(css(".bar span:nth-child({n})"), "style") else "")
  expect widths == ["width: 5.83%;", "width: 4.89%;", "width: 0%;"]
}

test "a ribbon is as thick as its part of the remainder" {
  tab = open_tab("/")
  tab.click("by generation")
  tab.click("Step 8: Ivo’s share passes down")

  // The whole remainder is 38 thick, and Jun and Kit each have a twelfth.
  thickness = tab.attribute(css("g:not(.earlier) > .ribbon:first-child"), "stroke-width")
  expect thickness?.to_float()?.to_fixed(2) == "3.17"
}

const shares_table = "Shares of the remainder"

test "one step gives each share's part and amount, and pays those who are alive" {
  tab = open_estate(tomas_and_the_foundation())
  tab.click("Step 6: Share the remainder")
  expect lines_of(tab, shares_table) == [
    "Tomas | 50% | – | $60,000.01",
    "Open Parser Foundation | 10% | – | $12,000.00",
    "The rest includes a leftover cent | 40% | $48,000.01 | –",
    "Total | all | $48,000.01 | $72,000.01",
  ]
  expect tab.texts(css(".sum dd")) == ["$191,999.99", "$48,000.01", "$240,000.00"]
  expect tab.texts(css(".step-paid")).last() == "$72,000.01"
  expect tab.texts(css(".basin.current :is(.basin-name, .caption)"))
    == ["Remainder", "$72,000.01 so far"]
  tab.click("Step 11: Where it all went")
  expect tab.texts(css(".basin.current :is(.basin-name, .caption)")) == ["Remainder", "$120,000.02"]
  expect lines_of(tab, "Outcome")[3..] == [
    "Gifts in the will | $67,000.00 | – | $67,000.00",
    "Shares of the remainder |  |  | $120,000.02",
    "Whole estate |  |  | $240,000.00",
  ]
}

fn first_column_of_compare(tab: BrowserTab) -> Text {
  tab.click("Compare")
  tab.texts(css("thead th"))[0]
}

test "with a share, the first and last steps and Compare no longer speak of the family alone" {
  tab = open_tab("/")
  expect explanation_of(tab, "Gather the assets")
    .ends_with("and the family divides whatever is left.")
  expect explanation_of(tab, "Where it all went")
    == "Every class is paid, and the family has divided $120,000.02 by branch."
  expect first_column_of_compare(tab) == "Heir"

  tab.click("Enter")
  add_typed_share(tab, "Tomas", "50%")
  expect explanation_of(tab, "Gather the assets")
    .ends_with("and whatever is left is shared as the will says.")
  expect explanation_of(tab, "Where it all went")
    == "Every class is paid, and the remainder of $120,000.02 has been shared."
  expect first_column_of_compare(tab) == "Taker"
  expect explanation_of(tab, "Share the remainder")
    == "Every class is paid, which leaves $120,000.02 to share. Each share takes its part, and the "
      + "rest is what they leave. That pays $60,000.01 now, and $60,000.01 has yet to pass down the "
      + "family tree."
}

test "the slider changes the shares, and after Show me none gets anything" {
  tab = open_estate(tomas_and_the_foundation())
  tab.type("What if the assets fetch less?", "75")
  tab.click("Step 6: Share the remainder")
  expect lines_of(tab, shares_table)[..3] == [
    "Tomas | 50% | – | $30,000.01",
    "Open Parser Foundation | 10% | – | $6,000.00",
    "The rest includes a leftover cent | 40% | $24,000.01 | –",
  ]
  tab.click("Step 11: Where it all went")
  expect lines_of(tab, "Who gets the remainder")[2] == "Ada | $8,000.01"
  tab.click("Back to $240,000.00")
  tab.click("Show me")
  tab.click("Next step")
  expect tab.texts(css(".stage hgroup *")) == ["Step 6 of 6", "Where it all went"]
  expect lines_of(tab, "Outcome")[4] == "Shares of the remainder |  |  | $0.00"
}

test "each share that passes down has its own steps and chart, and then the rest has" {
  tab = open_estate(cora_eli_and_dev())
  expect tab.texts(css(".step-title"))[5..] == [
    "Share the remainder",
    "Divide Cora’s share",
    "Ivo’s share passes down, within Cora’s share",
    "Divide the rest",
    "Ben’s share passes down, within the rest",
    "Cora’s share passes down, within the rest",
    "Ivo’s share passes down, within the rest",
    "Where it all went",
  ]
  tab.click("Step 6: Share the remainder")
  expect lines_of(tab, shares_table)[..4] == [
    "Cora | 1/3 | $42,105.27 | –",
    "Eli | 10% | – | $12,631.58",
    "Dev fails, since Dev’s branch has no living member | 5% | – | $0.00",
    "The rest includes a leftover cent | 31/60 | $65,263.17 | –",
  ]

  tab.click("Next step")
  expect tiles(tab) == [
    "Cora’s share $42,105.27",
    "Gus 1/3 $14,035.09",
    "Hana 1/3 $14,035.09",
    "Ivo 1/3 Died · $14,035.09",
    "Jun Living",
    "Kit Living",
  ]
  expect tab.is_visible("This chart and its fractions are of Cora’s share, $42,105.27.")
  expect tab.texts(css("thead th"))[1] == "Part of Cora’s share"

  tab.click("Step 9: Divide the rest")
  expect tiles(tab)[..2] == ["The rest $65,263.17", "Ada 1/3 $21,754.39"]
  expect tiles(tab).has("Gus Living") and tab.count(css(".ribbon")) == 3
  expect tab.texts(css("thead th"))[1] == "Part of the rest"
}

test "a rest of zero is listed but has no steps, and a new method rewinds to the first split" {
  tab = open_estate(ben_and_cora())
  tab.click("Step 10: Where it all went")
  tab.click("Rewind, and divide by generation")
  expect tab.texts(css(".stage hgroup *")) == ["Step 7 of 10", "Divide Ben’s share"]
  expect not tab.texts(css(".step-title")).any(title => title.contains("the rest"))
  tab.click("Back")
  expect lines_of(tab, shares_table)[2] == "The rest | 0% | $0.00 | –"
}

// What the example's four classes say isn't in hand, and then the last step, with no remainder.
fn not_in_hand_by_step(tab: BrowserTab) -> List<Text> {
  tab.click("Step through")
  var said = List<Text>()
  for number in 2..=6 {
    tab.click(css("button[aria-label^='Step {number}:']"))
    said.push(said_not_in_hand(tab.texts(css(".narration p"))[0]))
  }

  said
}

test "a class says how much of its payments was already spent in a later class" {
  (savings, paid, missing) = each(
    ("30,250.37", "Total | $27,269.48 | $9,999.98 | $17,269.50", "$7,000.00"),
    ("47,250.34", "Total | $27,269.48 | – | $27,269.48", "$0.01"),
    ("47,250.35", "Total | $27,269.48 | – | $27,269.48", ""),
  )
  tab = open_with_savings(savings, ["Library code club"])
  expect not_in_hand_by_step(tab) == ["", "", missing, "", missing]
  expect not_in_hand_on_statement(tab) == ["", "", missing, ""]
  expect lines_of(tab, "Other debts").last() == paid
}

test "the money in hand follows the slider on Step through, but not on the statement" {
  tab = open_entry()
  tab.click(tick_box("Open Parser Foundation"))
  tab.click("Step through")
  tab.type("What if the assets fetch less?", "18")
  expect not_in_hand_by_step(tab) == ["$10,800.00", "$11,730.50", "$17,469.50", "", "$40,000.00"]
  tab.click("Enter")
  tab.click(tick_box("Co-maintainer Priya"))
  expect not_in_hand_by_step(tab) == ["$14,000.00", "$11,730.50", "$17,469.50", "", "$43,200.00"]
  tab.click("Statement")
  expect not tab.has_text(css("article"), "in hand")

  // "Show me" supposes $97,666.64, which is $15,333.34 less than the debts and the ticked gifts.
  tab.click("Step through")
  tab.click("Back to $240,000.00")
  tab.click("Show me")
  expect not_in_hand_by_step(tab) == ["", "", "$15,333.34", "", "$15,333.34"]
}
