import test_server { TestRequest, TestResponse, text_response }
import test_tabs { becomes_true, css, open_tab, wait }
import ./helpers/driving { fill, name_field, open_entry, open_estate, open_file, tick_box }
import ./helpers/extremes { half_ticked, most_classes, widest_and_deepest }
import ./helpers/ids
import ./helpers/reading { lines_of, not_in_hand_on_statement }
import ./helpers/samples { cora_eli_and_dev }
import ./parts/lettering
import ./rules/edits
import ./rules/entries { Entry }
import ./rules/estate { Estate }
import ./rules/example
import ./rules/family { Person }

with test_tabs

test "every screen fits a phone" {
  tab = open_tab("/")
  tab.resize(360, 740)
  tab.click(each("Enter", "Step through", "Compare", "Statement"))
  expect not tab.overflows_horizontally(css("html"))
}

test "every screen fits a phone, with shares and a long name" {
  tab = open_estate(edits.apply(cora_eli_and_dev(), :rename(ids.cora, "W".repeat(80))))
  tab.resize(360, 740)
  for _ in 0..6 {
    tab.click("Next step")
    expect not tab.overflows_horizontally(css("html"))
  }

  for screen in ["Enter", "Compare", "Statement"] {
    tab.click(screen)
    expect not tab.overflows_horizontally(css("html"))
  }
}

test "at 380 pixels, each debt and gift can be edited, and a typed taker's choice is whole" {
  set_time_limit(120s)
  tab = open_entry()
  tab.resize(380, 740)
  tab.click("Add a share")
  for entry in example.example.classes.flat_map(class => class.entries) {
    name = "Line {entry.id}"
    fill(tab, name_field(entry.id), name)
    fill(tab, "Amount for {name}", "1")
    tab.click(tick_box(name))
    expect tab.is_checked(tick_box(name))
    for field in [name_field(entry.id), "Amount for {name}"] {
      expect tab.bounding_box(field).width > 200.0
    }
  }

  expect tab.texts(css(".class-card .subtotal")) == ["$2.00", "$1.00", "$3.00", "$3.00"]
  expect not tab.overflows_horizontally(css("html"))

  // A select doesn't report cut text. Its type is 14 pixels, and its padding and arrow take 44.
  words = tab.texts(css(".share-row option[value='']"))[0]
  expect lettering.width(words) * 14.0 + 44.0 <= tab.bounding_box("Taker of share 1").width
}

test "a long name in a heading doesn't push a share's figures off the printed statement" {
  tab = open_estate(edits.apply(cora_eli_and_dev(), :rename(ids.cora, "W".repeat(80))))
  tab.resize(800, 1000)
  tab.click("Statement")
  tab.set_printing(true)
  expect tab.bounding_boxes(css(".figure")).all(box => box.x + box.width <= 800.0)
}

test "the largest estate is exact to the cent, and is printed in full" {
  set_time_limit(120s)
  largest = Estate {
    assets: List.filled_by(200, i => Entry { id: i, amount: 999_999_999_999.99 }),
    classes: [],
    family: List.filled_by(300, i => Person { id: 200 + i, name: "Heir {i}" }),
  }

  tab = open_estate(largest)
  tab.click("Statement")
  tab.set_printing(true)
  heirs = lines_of(tab, "Heirs")
  expect heirs.size == 301

  // 19,999,999,999,999,800 cents is 300 times 66,666,666,666,666.
  expect heirs[299] == "Heir 299 | 1/300 | $666,666,666,666.66"
  expect heirs[300] == "Total | all | $199,999,999,999,998.00"
}

test "the widest and deepest family has exact figures on every screen" {
  set_time_limit(120s)
  tab = open_estate(widest_and_deepest(5))
  tab.click("by generation")
  tab.click(css("button[aria-label^='Step 9: Pool']"))
  expect lines_of(tab, "Shares").last() == "Person 8.63 | 78125/229076266243104 | – | $341.04"

  tab.click("Compare")
  expect lines_of(tab, "Comparison").reversed()[..2] == [
    "Total | $999,999,999,999.99 | $999,999,999,999.99 | –",
    "Person 8.63 child of Person 7.63 | $0.00 | $341.04 | +$341.04",
  ]

  tab.click("Statement")
  heirs = lines_of(tab, "Heirs")
  expect heirs.size == 499 - 7 * 5 + 1
  expect heirs.reversed()[..2] == [
    "Total | all | $999,999,999,999.99",
    "Person 8.63 child of Person 7.63 | 78125/229076266243104 | $341.04",
  ]
}

test "the most debts, with half of them ticked, have exact figures on every screen" {
  set_time_limit(120s)
  tab = open_estate(half_ticked())
  tab.click("Next step")

  // 167 assets pay the 166 ticked debts, and leave 166 times 602,409,638,554 cents, and 35 over.
  unticked = "Unnamed | $999,999,999,999.99 | $993,975,903,614.45 | $6,024,096,385.54"
  ticked = "Unnamed already paid | $999,999,999,999.99 | – | $999,999,999,999.99"
  lines = lines_of(tab, "Payments")
  expect lines[330..332] == [unticked, ticked]
  expect lines.count(line => line.contains("leftover cent")) == 35
  tab.click("Statement")
  expect lines_of(tab, "Unnamed debts") == lines
  tab.click("Enter")
  expect tab.count(css(".tick input:checked")) == 166
}

test "with the most classes, the statement says just what isn't in hand" {
  set_time_limit(120s)
  tab = open_estate(most_classes())
  said = not_in_hand_on_statement(tab)
  expect said.size == 249 and said[0] == "$999,999,999,999.99" and said[1..].all(it => it == "")
  expect not tab.has_text(css(".questions"), "go unpaid")
}

test "clicking and typing at random never breaks the page" {
  set_time_limit(120s)
  tab = open_tab("/")
  tab.click(each("Enter", "Step through", "Compare", "Statement"))
  tab.run_random_steps(50)
}

test "nor does it when there are shares" {
  set_time_limit(120s)
  tab = open_estate(cora_eli_and_dev())
  tab.click(each("Enter", "Step through"))
  tab.run_random_steps(50)
}

// Stands in for the page's own site and every other, and notes what it's asked for.
type Eavesdropper { heard: List<Text> = [] }

Eavesdropper is Server {
  fn handle(edit self, request: TestRequest) -> TestResponse? {
    @heard.push("{request.method} {request.path}")
    text_response(404, "")
  }
}

test "nothing is sent while an estate is entered, saved, opened and read"
    with Server = Eavesdropper {} {
  tab = open_entry()
  fill(tab, "Name of the person who died", "Sam Reyes")
  fill(tab, "Amount for Savings", "7.77")
  tab.click("Save to a file")
  open_file(tab, estate.write(example.blank))
  expect becomes_true(5s, () => tab.is_visible("Replace it"))
  tab.click("Replace it")
  tab.click("Undo")
  for screen in ["Step through", "Compare", "Statement"] { tab.click(screen) }
  tab.click("Print the statement")
  expect tab.texts(css("h1")) == ["Estate of Sam Reyes"]

  // A page can also send after a delay, or as it's left.
  wait(10m)
  tab.hide()
  tab.reload()
  expect tab.address() == "/"
  tab.close()
  expect Server.heard == []
}
