import test_tabs { BrowserTab, css }
import ../helpers { fill, open_entry }

with test_tabs

// The estate that a reload would show.
fn kept(tab: BrowserTab) -> Estate? { estates.read(try tab.stored(:local, "estate")) }

type Meanwhile = toggle | undo | redo | toggle_elsewhere

fn toggle_currency(given: Estate) -> Estate {
  Estate { ..given, currency: if given.currency == :euro { :dollar } else { :euro } }
}

fn carry_out(tab: BrowserTab, step: Meanwhile) {
  toggled = toggle_currency(kept(tab) else example)
  match step {
    :toggle => tab.type("Currency", toggled.currency.label)
    :undo => tab.press_in("Add an asset", "ctrl+z")
    :redo => tab.press_in("Add an asset", "ctrl+shift+z")
    :toggle_elsewhere => tab.store(:local, "estate", estates.write(toggled))
  }
}

test "whatever happens meanwhile, Put back restores just what was removed, or says that it can't" {
  set_time_limit(120s)
  (first, second) = (each(Meanwhile.all), each(Meanwhile.all))
  tab = open_entry()
  tab.click("Remove Savings")
  removed = kept(tab)
  for step in [first, second] { carry_out(tab, step) }

  latest = kept(tab)
  tab.click("Put back")
  expect kept(tab) == (if latest == removed { example } else { latest })
  expect tab.count(css(".toast"), showing: "has changed") == (if latest == removed { 0 } else { 1 })
}

const theirs = Estate { ..example, name: "Sam Reyes" }

test "Undo can't erase a change that this tab slept through" {
  tab = open_entry()
  fill(tab, "Amount for Savings", "1")
  tab.store(:local, "estate", estates.write(theirs), is_heard: false)
  tab.click("Undo")
  expect kept(tab) == theirs
}
