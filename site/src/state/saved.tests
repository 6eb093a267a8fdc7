// What the browser keeps, and how several tabs share it.
import test_tabs { BrowserTab, css, open_tab }
import ../helpers/driving { fill, open_entry, save_elsewhere }
import ../helpers/reading { assets_total, kept, lines_of }
import ../helpers/samples { after }

with test_tabs

test "the chosen method outlasts a reload" {
  tab = open_tab("/")
  tab.click("by generation")
  tab.reload()
  tab.click("Statement")
  expect lines_of(tab, "Heirs")[1] == "Farah child of Ben | 1/6 | $20,000.01"
}

test "damaged storage is reported, and is left as it is until the next change sets it aside" {
  tab = open_tab("/")
  expect tab.count(css(".unreadable")) == 0
  tab.store(:local, "estate", "[")
  tab.reload()
  expect tab.has_text(css(".unreadable"), "can’t be read")
  expect (tab.stored(:local, "estate"), tab.stored(:local, "estate.unread")) == ("[", none)

  tab.click("Enter")
  fill(tab, "Amount for Savings", "1.00")
  expect tab.count(css(".unreadable")) == 0 and tab.stored(:local, "estate.unread") == "["
}

test "two tabs keep each other's changes, and Undo can't erase the other's" {
  (first, second) = (open_entry(), open_entry())
  second.type("Amount for Sponsorship balance", "0.20")
  fill(first, "Amount for Savings", "0.37")
  second.press("enter")
  first.click("Undo")
  expect assets_total(first) == "$189,836.00"
  expect assets_total(second) == "$189,836.00"
}

const theirs = Estate { ..example, name: "Sam Reyes" }

test "Undo can't erase a change that this tab slept through" {
  tab = open_entry()
  fill(tab, "Amount for Savings", "1")
  save_elsewhere(tab, theirs, is_heard: false)
  tab.click("Undo")
  expect kept(tab) == theirs
}

// Their work includes an asset with the id that this tab would have used next.
fn sleep_through_their_work(tab: BrowserTab) {
  busy = after([:add_entry(theirs.unused_id(), none)], given: theirs)
  save_elsewhere(tab, busy, is_heard: false)
}

test "in a tab that missed their work, no button erases it unasked, or is refused because of it" {
  set_time_limit(120s)
  tab = open_entry()
  fill(tab, "Amount for Savings", "1")
  button = each(
    "Undo",
    "Redo",
    "Start a blank estate",
    "Bring back the example",
    "Remove Savings",
    "Add an asset",
    "Add a class of gifts",
    "Add to the first generation",
  )

  // Back at the example there's something to redo, and this tab has no work of its own to ask
  // about.
  if button is "Redo" | "Start a blank estate" { tab.click("Undo") }
  sleep_through_their_work(tab)
  tab.click(button)
  expect kept(tab)?.name == "Sam Reyes"
  expect tab.count(css(".toast[data-kind=warning]")) == 0
}

test "work that's saved while the question is open can be brought back by Undo" {
  tab = open_entry()
  fill(tab, "Amount for Savings", "1")
  tab.click("Start a blank estate")
  sleep_through_their_work(tab)
  tab.click("Replace it")
  tab.click("Undo")
  expect kept(tab)?.name == "Sam Reyes"
}

test "a tab that wakes shows the work that it missed" {
  tab = open_entry()
  tab.click("Statement")
  tab.hide()
  sleep_through_their_work(tab)
  tab.show()
  expect tab.texts(css("h1")) == ["Estate of Sam Reyes"]
}
