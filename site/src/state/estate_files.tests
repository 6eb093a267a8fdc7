import test_tabs { BrowserTab, becomes_true, css, open_tab }
import ../helpers { fill, lines_of, open_entry }

with test_tabs

const name_field = "Name of the person who died"

fn open_file(tab: BrowserTab, contents: [u8]) {
  tab.add_file("theirs.json", "application/json", contents)
  tab.type(css("input[type=file]"), "theirs.json")
}

test "an estate can be entered from nothing" {
  tab = open_tab("/")
  tab.click("Enter your own estate")
  expect tab.is_focused(name_field)
  fill(tab, name_field, "Sam Reyes")
  fill(tab, "Name of asset", "Savings")
  fill(tab, "Amount for Savings", "100")
  for name in ["Una", "Vic", "Wen"] {
    tab.click("Add to the first generation")
    fill(tab, "Name", name)
  }

  tab.click("Statement")
  expect tab.texts(css("h1")) == ["Estate of Sam Reyes"]
  expect lines_of(tab, "Heirs")
    == ["Una | 1/3 | $33.34", "Vic | 1/3 | $33.33", "Wen | 1/3 | $33.33", "Total | all | $100.00"]
}

test "work isn't replaced without asking, and Undo brings it back" {
  tab = open_entry()
  fill(tab, name_field, "Sam Reyes")
  tab.click("Start a blank estate")
  tab.click("Cancel")
  expect tab.value(name_field) == "Sam Reyes"
  tab.click("Bring back the example")
  tab.click("Replace it")
  expect tab.value(name_field) == "Marian Okafor"
  tab.click("Undo")
  expect tab.value(name_field) == "Sam Reyes"
}

test "a saved file opens in another browser" {
  mine = open_entry()
  fill(mine, "Amount for Savings", "7.77")
  mine.click("Save to a file")
  file = mine.downloads()[0]
  expect file.name == "Estate of Marian Okafor.json"

  theirs = open_tab("/", browser: "theirs")
  theirs.click("Enter")
  open_file(theirs, file.body)
  expect becomes_true(5s, () => theirs.value("Amount for Savings") == "7.77")
}

test "a file that isn't an estate changes nothing" {
  tab = open_entry()
  open_file(tab, `{"name": "A shopping list"}`)
  refusal = "That file isn’t an estate that this page can read, so nothing has changed."
  expect becomes_true(3s, () => tab.is_visible(refusal))
  expect tab.value(name_field) == "Marian Okafor"
}

test "damaged storage is reported" {
  tab = open_tab("/")
  expect tab.count(css(".unreadable")) == 0
  tab.store(:local, "estate", "[")
  tab.reload()
  expect tab.has_text(css(".unreadable"), "can’t be read")
}
