import test_tabs { css, wait }
import ../helpers { fill, lines_of, open_entry }

with test_tabs

fn handle(name: Str) -> Text { css("button[aria-label='Move {name}']") }

test "a new class is paid last, and is reduced if the money runs out" {
  tab = open_entry()
  tab.click("Add a class of gifts")
  fill(tab, css("input:focus"), "Bounties")
  tab.click("Add a gift to Bounties")
  fill(tab, css("input:focus"), "Bug hunters")
  fill(tab, "Amount for Bug hunters", "150000")
  expect tab.texts(css(".order-row > :last-child"))[4..] == ["$120,000.02 of $150,000.00", "$0.00"]
  tab.click("Step through this estate")
  tab.click("Step 6: Bounties")
  expect lines_of(tab, "Payments")[0] == "Bug hunters | $150,000.00 | $29,999.98 | $120,000.02"
}

test "the order of payment decides who goes short" {
  tab = open_entry()
  fill(tab, "Amount for Apartment, net of sale costs", "26000")
  expect tab.texts(css(".order .danger")) == ["$27,000.02 of $67,000.00"]
  tab.focus(handle("Gifts in the will"))
  for key in ["space", "up", "up", "up", "space"] { tab.press(key) }
  expect tab.texts(css(".order-name"))[..2] == ["Gifts in the will", "Funeral and fees"]
  expect tab.texts(css(".order-row > :last-child")) == [
    "$67,000.00",
    "$13,000.00 of $14,000.00",
    "$0.00 of $11,730.50",
    "$0.00 of $27,269.48",
    "$0.00",
  ]
}

test "a debt can be dragged to another class" {
  tab = open_entry()
  tab.resize(1280, 2000)
  tab.drag(handle("Hospital"), handle("Funeral home"))
  expect tab.texts(css(".class-card .subtotal"))
    == ["$35,480.00", "$11,730.50", "$5,789.48", "$67,000.00"]
}

test "an amount that's still being typed goes with a debt that a finger drags" {
  tab = open_entry()
  tab.resize(1280, 2000)
  tab.type("Amount for Hospital", "5")
  tab.finger_down(handle("Hospital"), 5.0, 5.0)
  wait(1s)
  tab.finger_move(handle("Funeral home"), 5.0, 5.0)
  tab.finger_up()
  expect tab.texts(css(".class-card .subtotal"))
    == ["$14,005.00", "$11,730.50", "$5,789.48", "$67,000.00"]
}

test "removing a class takes its entries with it" {
  tab = open_entry()
  tab.click("Remove the class Other debts")
  expect tab.texts(css(".order-row > :last-child"))
    == ["$14,000.00", "$11,730.50", "$67,000.00", "$147,269.50"]
}

test "a class can be changed from debts to gifts" {
  tab = open_entry()
  tab.type("Kind of Taxes", "Gifts")
  expect tab.is_visible("Add a gift to Taxes")
  tab.click("Statement")
  expect tab.texts(css(".questions li"))[0]
    == "“Taxes” is paid before “Other debts”. May a gift come before a debt?"
}
