import test_tabs { BrowserTab, css }
import ../helpers/driving { fill, open_entry, save_elsewhere }

with test_tabs

// The estate that a reload would show.
fn kept(tab: BrowserTab) -> Estate? { estates.read(try tab.stored(:local, "estate")) }

type Meanwhile = toggle | undo | redo | toggle_elsewhere

fn toggle_currency(given: Estate) -> Estate {
  Estate { ..given, currency: if given.currency == :euro { :dollar } else { :euro } }
}

fn carry_out(tab: BrowserTab, step: Meanwhile) {
  toggled = toggle_currency(kept(tab) else example)
  match step {
    :toggle => tab.type("Currency", toggled.currency.label)
    :undo => tab.press_in("Add an asset", "ctrl+z")
    :redo => tab.press_in("Add an asset", "ctrl+shift+z")
    :toggle_elsewhere => save_elsewhere(tab, toggled)
  }
}

test "whatever happens meanwhile, Put back restores just what was removed, or says that it can't" {
  set_time_limit(120s)
  (first, second) = (each(Meanwhile.all), each(Meanwhile.all))
  tab = open_entry()
  tab.click("Remove Savings")
  removed = kept(tab)
  for step in [first, second] { carry_out(tab, step) }

  latest = kept(tab)
  tab.click("Put back")
  expect kept(tab) == (if latest == removed { example } else { latest })
  expect tab.count(css(".toast"), showing: "has changed") == (if latest == removed { 0 } else { 1 })
}

const theirs = Estate { ..example, name: "Sam Reyes" }

test "Undo can't erase a change that this tab slept through" {
  tab = open_entry()
  fill(tab, "Amount for Savings", "1")
  save_elsewhere(tab, theirs, is_heard: false)
  tab.click("Undo")
  expect kept(tab) == theirs
}

// Their work includes an asset with the id that this tab would have used next.
fn sleep_through_their_work(tab: BrowserTab) {
  busy = edits.apply(theirs, :add_entry(theirs.unused_id(), none)) catch _ { panic("there's room") }
  save_elsewhere(tab, busy, is_heard: false)
}

test "in a tab that missed their work, no button erases it unasked, or is refused because of it" {
  set_time_limit(120s)
  tab = open_entry()
  fill(tab, "Amount for Savings", "1")
  button = each(
    "Undo",
    "Redo",
    "Start a blank estate",
    "Bring back the example",
    "Remove Savings",
    "Add an asset",
    "Add a class of gifts",
    "Add to the first generation",
  )

  // Back at the example there's something to redo, and this tab has no work of its own to ask
  // about.
  if button is "Redo" | "Start a blank estate" { tab.click("Undo") }
  sleep_through_their_work(tab)
  tab.click(button)
  expect kept(tab)?.name == "Sam Reyes"
  expect tab.count(css(".toast[data-kind=warning]")) == 0
}

test "work that's saved while the question is open can be brought back by Undo" {
  tab = open_entry()
  fill(tab, "Amount for Savings", "1")
  tab.click("Start a blank estate")
  sleep_through_their_work(tab)
  tab.click("Replace it")
  tab.click("Undo")
  expect kept(tab)?.name == "Sam Reyes"
}

test "a tab that wakes shows the work that it missed" {
  tab = open_entry()
  tab.click("Statement")
  tab.hide()
  sleep_through_their_work(tab)
  tab.show()
  expect tab.texts(css("h1")) == ["Estate of Sam Reyes"]
}
