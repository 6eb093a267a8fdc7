import test_tabs { css }
import ../helpers/driving { fill, open_entry }
import ../helpers/reading { lines_of }

with test_tabs

const assets_total = "[aria-label=Assets] .subtotal"

test "a new asset takes the focus, is counted, and outlasts a reload" {
  tab = open_entry()
  tab.click("Add an asset")
  fill(tab, css("input:focus"), "Bicycle")
  fill(tab, "Amount for Bicycle", "$1,200.5")
  expect tab.value("Amount for Bicycle") == "1,200.50"
  expect tab.texts(css(assets_total)) == ["$241,200.50"]
  tab.reload()
  expect lines_of(tab, "Assets")[4..] == ["Bicycle | $1,200.50", "Total | $241,200.50"]
}

test "what isn't an amount is refused with a reason, and the old amount stays" {
  tab = open_entry()
  fill(tab, "Amount for Savings", "12,50")
  expect tab.has_text(css(".toast"), "“12,50” wasn’t saved for Savings.")
  expect tab.value("Amount for Savings") == "41,250.37"
  fill(tab, "Amount for Savings", "")
  expect tab.count(css(".toast")) == 1
  expect tab.texts(css(assets_total)) == ["$198,749.63"]
}

test "euros aren't counted as dollars" {
  tab = open_entry()
  fill(tab, "Amount for Savings", "€5,000")
  expect tab.texts(css(assets_total)) == ["$240,000.00"]
  expect tab.has_text(css(".toast"), "“€5,000” wasn’t saved for Savings.")
}

test "a refused amount doesn't make the next click miss, and is reported on the next screen" {
  tab = open_entry()
  tab.type("Amount for Savings", "lots")
  tab.click("Remove Sponsorship balance")
  tab.type("Amount for Hospital", "-1")
  tab.click("Statement")
  expect tab.has_text(css(".toasts"), "“-1” wasn’t saved for Hospital.")
  expect lines_of(tab, "Assets").last() == "Total | $231,085.80"
}

test "an amount that's still being typed counts when the person moves on" {
  tab = open_entry()
  tab.type("Currency", "Euros (€)")
  tab.type("Amount for Savings", "0.37")
  tab.click("Step through this estate")
  expect tab.texts(css(".sum dd")) == ["€0.00", "€198,750.00", "€198,750.00"]
}

test "changes can be undone and redone" {
  tab = open_entry()
  fill(tab, "Amount for Savings", "1.37")
  tab.click("Remove Savings")
  tab.click("Undo")
  expect tab.value("Amount for Savings") == "1.37"
  tab.press("ctrl+z")
  expect tab.value("Amount for Savings") == "41,250.37"
  tab.click("Redo")
  expect tab.value("Amount for Savings") == "1.37"
}

test "Put back restores what was removed, and never undoes a later change" {
  tab = open_entry()
  tab.click("Remove Savings")
  tab.click("Put back")
  expect tab.texts(css(assets_total)) == ["$240,000.00"]
  tab.click("Remove Savings")
  fill(tab, "Amount for Sponsorship balance", "0.20")
  tab.click("Put back")
  expect tab.texts(css(assets_total)) == ["$189,835.63"]
}

test "Put back restores what was removed after a change that was reversed by hand" {
  tab = open_entry()
  tab.click("Remove Savings")
  tab.type("Kind of Taxes", "Gifts")
  tab.type("Kind of Taxes", "Debts")
  tab.click("Put back")
  expect tab.texts(css(assets_total)) == ["$240,000.00"]
  expect tab.is_visible("Add a debt to Taxes")
}

test "two tabs keep each other's changes, and Undo can't erase the other's" {
  (first, second) = (open_entry(), open_entry())
  second.type("Amount for Sponsorship balance", "0.20")
  fill(first, "Amount for Savings", "0.37")
  second.press("enter")
  first.click("Undo")
  expect first.texts(css(assets_total)) == ["$189,836.00"]
  expect second.texts(css(assets_total)) == ["$189,836.00"]
}

test "an amount that's still being typed outlasts a reload" {
  tab = open_entry()
  tab.type("Amount for Savings", "0.37")
  tab.reload()
  expect lines_of(tab, "Assets")[1] == "Savings | $0.37"
}
