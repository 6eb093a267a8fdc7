import random
import test_tabs { BrowserTab, becomes_true, css, open_blank_tab, open_tab }
import ../helpers/driving {
  estate_name, fill, open_entry, open_estate, open_file, open_with_the_club_paid, replace_if_asked,
}
import ../helpers/reading { lines_of }
import ../helpers/samples { cora_eli_and_dev, picked_as_saved, tomas_and_the_foundation }
import ../rules/descent { Method }

with test_tabs

test "work isn't replaced without asking, and Undo brings it back" {
  tab = open_entry()
  fill(tab, estate_name, "Sam Reyes")
  tab.click("Start a blank estate")
  tab.click("Cancel")
  expect tab.value(estate_name) == "Sam Reyes"
  tab.click("Bring back the example")
  tab.click("Replace it")
  expect tab.value(estate_name) == "Marian Okafor"
  tab.click("Undo")
  expect tab.value(estate_name) == "Sam Reyes"
}

test "a saved file opens in another browser" {
  mine = open_entry()
  fill(mine, "Amount for Savings", "7.77")
  mine.click("Save to a file")
  file = mine.downloads()[0]
  expect file.name == "Estate of Marian Okafor.json"

  theirs = open_tab("/", browser: "theirs")
  theirs.click("Enter")
  open_file(theirs, file.body)
  expect becomes_true(5s, () => theirs.value("Amount for Savings") == "7.77")
}

test "a file that isn't an estate changes nothing" {
  tab = open_entry()
  open_file(tab, `{"name": "A shopping list"}`)
  refusal = "That file isn’t an estate that this page can read, so nothing has changed."
  expect becomes_true(3s, () => tab.is_visible(refusal))
  expect tab.value(estate_name) == "Marian Okafor"
}

// Each of these leaves the tab on the screen where files are saved and opened.
fn choose(tab: BrowserTab, method: Method) {
  tab.click("Statement")
  tab.click(names.of_method(method))
  tab.click("Enter")
}

fn from_statement(tab: BrowserTab, selector: Str) -> List<Text> {
  tab.click("Statement")
  found = tab.texts(css(selector))
  tab.click("Enter")
  found
}

fn method_shown(tab: BrowserTab) -> Method? {
  heading = from_statement(tab, ".family h2")[0]
  Method.all.first_where(method => heading.contains(names.of_method(method)))
}

fn example_saved(method: Method) -> List<u8> {
  tab = open_tab("/", browser: "saving {method.name}")
  choose(tab, method)
  tab.click("Save to a file")
  tab.downloads()[0].body
}

// The example, as the page saved it before files had the method.
const older_example: [u8] = embed "older_example.json"

fn expect_opened(tab: BrowserTab) {
  expect becomes_true(3s, () => tab.is_visible("Opened theirs.json."))
}

fn answer(tab: BrowserTab, button: Str) {
  expect becomes_true(3s, () => tab.is_visible(button))
  tab.click(button)
}

test "a file that was saved by generation opens by generation" {
  tab = open_entry()
  open_file(tab, example_saved(:by_generation))
  expect_opened(tab)
  expect method_shown(tab) == :by_generation
  tab.click("Statement")
  expect lines_of(tab, "Heirs")[1] == "Farah child of Ben | 1/6 | $20,000.01"
}

test "an older file opens by branch" {
  tab = open_tab("/")
  choose(tab, :by_generation)
  open_file(tab, older_example)
  expect_opened(tab)
  expect method_shown(tab) == :by_branch
  tab.click("Statement")
  expect lines_of(tab, "Heirs")[1] == "Farah child of Ben | 1/3 | $40,000.01"
}

test "the method goes with the estate when an opening is canceled, undone or redone" {
  file = example_saved(:by_generation)
  tab = open_entry()
  fill(tab, estate_name, "Sam Reyes")
  open_file(tab, file)
  answer(tab, "Cancel")
  expect (tab.value(estate_name), method_shown(tab)) == ("Sam Reyes", :by_branch)
  open_file(tab, file)
  answer(tab, "Replace it")
  tab.click("Undo")
  expect (tab.value(estate_name), method_shown(tab)) == ("Sam Reyes", :by_branch)
  tab.click("Redo")
  expect (tab.value(estate_name), method_shown(tab)) == ("Marian Okafor", :by_generation)
}

test "opening a file that changes nothing isn't a step, so Undo passes it and leaves the method" {
  tab = open_entry()
  fill(tab, "Amount for Savings", "7.77")
  tab.click("Save to a file")
  open_file(tab, tab.downloads()[0].body)
  expect_opened(tab)
  choose(tab, :by_generation)
  tab.click("Undo")
  expect (tab.value("Amount for Savings"), method_shown(tab)) == ("41,250.37", :by_generation)
}

// What the browser that opens a file had in it before.
type Earlier = the_example | the_same_estate | another_estate

test "a file gives the same statement in any browser, whatever was there before" {
  set_time_limit(120s)
  mine = open_entry()
  fill(mine, "Amount for Savings", "7.77")
  choose(mine, each(Method.all))
  mine.click("Save to a file")

  theirs = open_tab("/", browser: "theirs")
  choose(theirs, each(Method.all))
  earlier = each(Earlier.all)
  if earlier == :the_same_estate { fill(theirs, "Amount for Savings", "7.77") }
  if earlier == :another_estate { fill(theirs, estate_name, "Sam Reyes") }
  open_file(theirs, mine.downloads()[0].body)
  if earlier == :another_estate { answer(theirs, "Replace it") }
  expect_opened(theirs)

  statement = from_statement(mine, "article")
  expect from_statement(theirs, "article") == statement
  theirs.reload()
  expect from_statement(theirs, "article") == statement
}

// What happens after a by-generation file has replaced a by-branch estate.
type Afterward = undo | redo | switch_method | rename | start_blank | open_older | open_damaged

// The estate's name and the method at one point in the history, and whether a file led to it.
data Version { name: Text, method: Method, is_opened: Bool }

// Each run takes seconds to start, so this has a few long ones.
test "only a choice, an opening, or undoing or redoing one, changes the method" {
  set_time_limit(120s)
  tab = open_entry()
  fill(tab, estate_name, "Sam Reyes")
  open_file(tab, example_saved(:by_generation))
  answer(tab, "Replace it")

  // Undo is drawn more often, so that it gets back past the openings.
  var steps = List<Afterward>(), rng = random.new(each(1, 2, 3))
  for _ in 0..3 { steps += Afterward.all + [:undo, :undo, :redo] }
  rng.shuffle(edit steps)

  var at = 2
  var history: List<Version> = [
    Version { name: "Marian Okafor", method: :by_branch, is_opened: false },
    Version { name: "Sam Reyes", method: :by_branch, is_opened: false },
    Version { name: "Marian Okafor", method: :by_generation, is_opened: true },
  ]

  for index, step in steps {
    var next = Version { ..history[at], is_opened: false }
    match step {
      :undo | :redo => {
        tab.press_in("Add an asset", if step == :undo { "ctrl+z" } else { "ctrl+shift+z" })
        to = (if step == :undo { at - 1 } else { at + 1 }).clamp(0, history.size - 1)
        if not history[max(at, to)].is_opened { history[to].method = history[at].method }
        at = to
        next = history[at]
      }
      :switch_method => {
        history[at].method = history[at].method.other()
        next = history[at]
        choose(tab, next.method)
      }
      :rename => {
        next.name = "Name {index}"
        fill(tab, estate_name, next.name)
      }
      :start_blank => {
        next.name = ""
        tab.click("Start a blank estate")
      }
      :open_older => {
        next = Version { name: "Marian Okafor", method: :by_branch, is_opened: true }
        open_file(tab, older_example)
      }
      :open_damaged => open_file(tab, `{"method":"by_generation"}`)
    }

    replace_if_asked(tab)
    if (next.name, next.method) != (history[at].name, history[at].method) {
      at += 1
      history.truncate(at)
      history.push(next)
    }

    expect (tab.value(estate_name), method_shown(tab)) == (next.name, next.method)
  }
}

test "a browser keeps the method that was chosen there before files had one" {
  tab = open_blank_tab()
  tab.store(:local, "estate", older_example.utf8_lossy())
  tab.store(:local, "method", `"by_generation"`)
  tab.visit("/")
  expect method_shown(tab) == :by_generation
}

test "another tab follows an opened file's method, even if it was asleep" {
  (opener, other) = (open_entry(), open_entry())
  if each(false, true) {
    other.hide()
    other.store(:local, "method", `"by_generation"`, is_heard: false)
    other.show()
  } else {
    open_file(opener, example_saved(:by_generation))
    expect_opened(opener)
  }

  expect method_shown(other) == :by_generation
}

test "a tab that missed another's choice still opens a file by the file's method" {
  tab = open_entry()
  tab.store(:local, "method", `"by_generation"`, is_heard: false)
  open_file(tab, older_example)
  expect_opened(tab)
  tab.reload()
  expect method_shown(tab) == :by_branch
}

test "with no room to keep them, the file's estate and method still last until a reload" {
  tab = open_entry()
  tab.set_storage_full(true)
  open_file(tab, example_saved(:by_generation))
  expect_opened(tab)
  fill(tab, estate_name, "Sam Reyes")
  expect (tab.value(estate_name), method_shown(tab)) == ("Sam Reyes", :by_generation)
}

test "a file with shares gives the same statement in another browser" {
  mine = open_estate(each(tomas_and_the_foundation(is_living: false), cora_eli_and_dev()))
  choose(mine, :by_generation)
  mine.click("Save to a file")

  theirs = open_tab("/", browser: "theirs")
  theirs.click("Enter")
  open_file(theirs, mine.downloads()[0].body)
  expect_opened(theirs)
  statement = from_statement(theirs, "article")
  expect statement == from_statement(mine, "article")
  expect statement[0].contains("Who gets the remainder")
}

test "a file with a share for a stranger, or with parts of 101%, changes nothing" {
  good = estate_file.write(tomas_and_the_foundation(), :by_generation)
  bad = each(
    good.replace(`{"typed":{"name":"Tomas","is_living":true}}`, picked_as_saved(99)),
    good.replace(`"percent":50.00`, `"percent":91.00`),
  )
  tab = open_estate(cora_eli_and_dev())
  tab.click("Enter")
  open_file(tab, bad)
  expect becomes_true(3s, () => tab.count(css(".toast", showing: "nothing has changed")) == 1)
  expect (tab.value("Part of share 1"), method_shown(tab)) == ("1/3", :by_branch)
}

test "a file with a tick gives the same statement in another browser, and an older one has none" {
  mine = open_with_the_club_paid()
  mine.click("Save to a file")

  theirs = open_tab("/", browser: "theirs")
  theirs.click("Enter")
  open_file(theirs, mine.downloads()[0].body)
  expect_opened(theirs)
  expect from_statement(theirs, "article") == from_statement(mine, "article")
  expect theirs.count(css(".tick input:checked")) == 1

  open_file(theirs, older_example)
  answer(theirs, "Replace it")
  expect theirs.count(css(".tick input:not(:checked)")) == 9
}
