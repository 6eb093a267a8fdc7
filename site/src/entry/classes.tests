import test_tabs { BrowserTab, css }
import ../helpers/driving {
  fill, handle, name_field, open_entry, open_with_the_club_paid, tick_box,
}
import ../helpers/ids
import ../helpers/reading { explanation_of, lines_of }
import ../rules/example { example }

with test_tabs

test "a new class is paid last, and is reduced if the money runs out" {
  tab = open_entry()
  tab.click("Add a class of gifts")
  fill(tab, css("input:focus"), "Bounties")
  tab.click("Add a gift to Bounties")
  fill(tab, css("input:focus"), "Bug hunters")
  fill(tab, "Amount for Bug hunters", "150000")
  expect tab.texts(css(".order-row > :last-child"))[4..] == ["$120,000.02 of $150,000.00", "$0.00"]
  tab.click("Step through this estate")
  tab.click("Step 6: Bounties")
  expect lines_of(tab, "Payments")[0] == "Bug hunters | $150,000.00 | $29,999.98 | $120,000.02"
}

test "the order of payment decides who goes short" {
  tab = open_entry()
  fill(tab, "Amount for Apartment, net of sale costs", "26000")
  expect tab.texts(css(".order .danger")) == ["$27,000.02 of $67,000.00"]
  tab.focus(handle("Gifts in the will"))
  for key in ["space", "up", "up", "up", "space"] { tab.press(key) }
  expect tab.texts(css(".order-name"))[..2] == ["Gifts in the will", "Funeral and fees"]
  expect tab.texts(css(".order-row > :last-child")) == [
    "$67,000.00",
    "$13,000.00 of $14,000.00",
    "$0.00 of $11,730.50",
    "$0.00 of $27,269.48",
    "$0.00",
  ]
}

test "a debt can be dragged to another class" {
  tab = open_entry()
  tab.resize(1280, 2000)
  tab.drag(handle("Hospital"), handle("Funeral home"))
  expect tab.texts(css(".class-card .subtotal"))
    == ["$35,480.00", "$11,730.50", "$5,789.48", "$67,000.00"]
}

test "removing a class takes its entries with it" {
  tab = open_entry()
  tab.click("Remove the class Other debts")
  expect tab.texts(css(".order-row > :last-child"))
    == ["$14,000.00", "$11,730.50", "$67,000.00", "$147,269.50"]
}

test "a class that's due nothing says so, and with no classes everything is left over" {
  tab = open_entry()
  fill(tab, "Amount for Final income tax", "0.00")
  expect explanation_of(tab, "Taxes") == "Nothing is due in this class, so $226,000.00 carries on."
  expect tab.texts(css(".basin.current .caption")) == ["Nothing due"]

  tab.click("Enter")
  for class in example.classes { tab.click("Remove the class {class.name}") }
  expect tab.texts(css(".order .muted")) == ["With no classes, the family divides everything."]
  expect tab.texts(css(".order .last > *"))[1..] == ["The family, always last", "$240,000.00"]
  tab.click("Add a share")
  expect tab.texts(css(".order .muted")) == ["With no classes, everything is in the remainder."]
  expect tab.texts(css(".order .last > *"))[1..] == ["The remainder, always last", "$240,000.00"]
}

test "a class can be changed from debts to gifts" {
  tab = open_entry()
  tab.type("Kind of Taxes", "Gifts")
  expect tab.is_visible("Add a gift to Taxes")
  tab.click("Statement")
  expect tab.texts(css(".questions li"))[0]
    == "“Taxes” is paid before “Other debts”. May a gift come before a debt?"
}

test "each debt and gift has a tick box that's off at first, and no asset has one" {
  tab = open_entry()
  tab.click("Add a debt to Taxes")
  expect tab.texts(css(".tick")) == List.filled(10, "Already paid")
  expect tab.count(css(".class-card .tick input:not(:checked)")) == 10
  expect tab.has_text(css(".entry"), "Enter the assets as they stood before any payment")
}

fn gifts_paid(tab: BrowserTab) -> List<Text> {
  tab.click("Step through")
  tab.click("Step 5: Gifts in the will")
  found = lines_of(tab, "Payments")
  tab.click("Enter")
  found
}

test "a ticked gift is paid in full, and Undo takes back one tick" {
  tab = open_with_the_club_paid()
  with_one = gifts_paid(tab)
  expect with_one == [
    "Open Parser Foundation includes a leftover cent | $40,000.00 | $10,666.65 | $29,333.35",
    "Co-maintainer Priya | $20,000.00 | $5,333.33 | $14,666.67",
    "Library code club already paid | $7,000.00 | – | $7,000.00",
    "Total | $67,000.00 | $15,999.98 | $51,000.02",
  ]

  tab.click(tick_box("Co-maintainer Priya"))
  expect gifts_paid(tab)[..3] == [
    "Open Parser Foundation | $40,000.00 | $15,999.98 | $24,000.02",
    "Co-maintainer Priya already paid | $20,000.00 | – | $20,000.00",
    "Library code club already paid | $7,000.00 | – | $7,000.00",
  ]

  tab.click("Undo")
  expect not tab.is_checked(tick_box("Co-maintainer Priya"))
  expect gifts_paid(tab) == with_one
}

test "a tick outlasts a new name, Put back, a move and a reload" {
  tab = open_with_the_club_paid()
  tab.resize(1280, 2000)
  fill(tab, name_field(ids.code_club), "Chess club")
  tab.click("Remove Chess club")
  tab.click("Put back")
  tab.drag(handle("Chess club"), handle("Hospital"))
  tab.reload()
  tab.click("Enter")
  expect tab.texts(css(".class-card .subtotal"))[2..] == ["$34,269.48", "$60,000.00"]
  expect tab.is_checked(tick_box("Chess club")) and tab.count(css(".tick input:checked")) == 1
}

test "two tabs keep each other's ticks, and an amount that's still being typed" {
  (first, second) = (open_entry(), open_entry())
  second.type("Amount for Hospital", "5")
  first.click(tick_box("Hospital"))
  second.click(tick_box("Credit card"))
  for tab in [first, second] {
    expect tab.is_checked(tick_box("Hospital")) and tab.is_checked(tick_box("Credit card"))
    expect tab.value("Amount for Hospital") == "5.00"
  }
}

test "the keyboard ticks a box, and undoes that" {
  tab = open_entry()
  tab.press_in(tick_box("Hospital"), "space")
  expect tab.is_checked(tick_box("Hospital"))
  tab.press("ctrl+z")
  expect not tab.is_checked(tick_box("Hospital"))
}
