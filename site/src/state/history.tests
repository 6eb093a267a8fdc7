// Undo, Redo and "Put back".
import test_tabs { BrowserTab, css }
import ../helpers/driving { fill, open_entry, save_elsewhere }
import ../helpers/reading { assets_total, kept }
import ../rules/estate { Estate }
import ../rules/example { example }

with test_tabs

test "changes can be undone and redone" {
  tab = open_entry()
  fill(tab, "Amount for Savings", "1.37")
  tab.click("Remove Savings")
  tab.click("Undo")
  expect tab.value("Amount for Savings") == "1.37"
  tab.press("ctrl+z")
  expect tab.value("Amount for Savings") == "41,250.37"
  tab.click("Redo")
  expect tab.value("Amount for Savings") == "1.37"
}

test "Put back restores what was removed, and never undoes a later change" {
  tab = open_entry()
  tab.click("Remove Savings")
  tab.click("Put back")
  expect assets_total(tab) == "$240,000.00"
  tab.click("Remove Savings")
  fill(tab, "Amount for Sponsorship balance", "0.20")
  tab.click("Put back")
  expect assets_total(tab) == "$189,835.63"
}

test "Put back restores what was removed after a change that was reversed by hand" {
  tab = open_entry()
  tab.click("Remove Savings")
  tab.type("Kind of Taxes", "Gifts")
  tab.type("Kind of Taxes", "Debts")
  tab.click("Put back")
  expect assets_total(tab) == "$240,000.00"
  expect tab.is_visible("Add a debt to Taxes")
}

type Meanwhile = toggle | undo | redo | toggle_elsewhere

fn toggle_currency(given: Estate) -> Estate {
  Estate { ..given, currency: if given.currency == :euro { :dollar } else { :euro } }
}

fn carry_out(tab: BrowserTab, step: Meanwhile) {
  toggled = toggle_currency(kept(tab) else example)
  match step {
    :toggle => tab.type("Currency", toggled.currency.label)
    :undo => tab.press_in("Add an asset", "ctrl+z")
    :redo => tab.press_in("Add an asset", "ctrl+shift+z")
    :toggle_elsewhere => save_elsewhere(tab, toggled)
  }
}

test "whatever happens meanwhile, Put back restores just what was removed, or says that it can't" {
  set_time_limit(120s)
  (first, second) = (each(Meanwhile.all), each(Meanwhile.all))
  tab = open_entry()
  tab.click("Remove Savings")
  removed = kept(tab)
  for step in [first, second] { carry_out(tab, step) }

  latest = kept(tab)
  tab.click("Put back")
  expect kept(tab) == (if latest == removed { example } else { latest })
  expect tab.count(css(".toast"), showing: "has changed") == (if latest == removed { 0 } else { 1 })
}
