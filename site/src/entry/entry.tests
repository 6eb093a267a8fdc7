import test_tabs { css }
import ../helpers/driving { fill, open_entry }
import ../helpers/reading { assets_total, lines_of }

with test_tabs

test "a new asset takes the focus, is counted, and outlasts a reload" {
  tab = open_entry()
  tab.click("Add an asset")
  fill(tab, css("input:focus"), "Bicycle")
  fill(tab, "Amount for Bicycle", "$1,200.5")
  expect tab.value("Amount for Bicycle") == "1,200.50"
  expect assets_total(tab) == "$241,200.50"
  tab.reload()
  expect lines_of(tab, "Assets")[4..] == ["Bicycle | $1,200.50", "Total | $241,200.50"]
}

test "changes can be undone and redone" {
  tab = open_entry()
  fill(tab, "Amount for Savings", "1.37")
  tab.click("Remove Savings")
  tab.click("Undo")
  expect tab.value("Amount for Savings") == "1.37"
  tab.press("ctrl+z")
  expect tab.value("Amount for Savings") == "41,250.37"
  tab.click("Redo")
  expect tab.value("Amount for Savings") == "1.37"
}

test "Put back restores what was removed, and never undoes a later change" {
  tab = open_entry()
  tab.click("Remove Savings")
  tab.click("Put back")
  expect assets_total(tab) == "$240,000.00"
  tab.click("Remove Savings")
  fill(tab, "Amount for Sponsorship balance", "0.20")
  tab.click("Put back")
  expect assets_total(tab) == "$189,835.63"
}

test "Put back restores what was removed after a change that was reversed by hand" {
  tab = open_entry()
  tab.click("Remove Savings")
  tab.type("Kind of Taxes", "Gifts")
  tab.type("Kind of Taxes", "Debts")
  tab.click("Put back")
  expect assets_total(tab) == "$240,000.00"
  expect tab.is_visible("Add a debt to Taxes")
}

test "two tabs keep each other's changes, and Undo can't erase the other's" {
  (first, second) = (open_entry(), open_entry())
  second.type("Amount for Sponsorship balance", "0.20")
  fill(first, "Amount for Savings", "0.37")
  second.press("enter")
  first.click("Undo")
  expect assets_total(first) == "$189,836.00"
  expect assets_total(second) == "$189,836.00"
}
