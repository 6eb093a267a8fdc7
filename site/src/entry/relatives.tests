import test_tabs { BrowserTab, css }
import ../helpers/driving { fill, open_entry, tree_row }
import ../helpers/reading { lines_of }

with test_tabs

fn open_family() -> BrowserTab {
  tab = open_entry()
  tab.resize(1280, 2400)
  tab
}

// Each heir's share by branch.
fn heirs(tab: BrowserTab) -> List<Text> {
  tab.click("Compare")
  lines_of(tab, "Comparison").map(line => line.split_text(" | ").list()[..2].join(" "))
}

test "when someone dies, their child takes their share" {
  tab = open_family()
  tab.click(tree_row("Ada"))
  tab.click("Has died")
  expect heirs(tab)[0] == "Eli child of Ada $40,000.01"
}

test "a child brings a branch that had ended back into the division" {
  tab = open_family()
  tab.click(tree_row("Dev"))
  tab.click("Add a child of Dev")
  fill(tab, css("input:focus"), "Lu")
  expect tab.is_visible(tree_row("Lu"))
  shares = heirs(tab)
  expect shares[0] == "Ada $30,000.01" and shares[6] == "Lu child of Dev $30,000.00"
}

test "a name that's half typed goes to the right person when another is selected" {
  tab = open_family()
  tab.click(tree_row("Ada"))
  tab.type("Name", "Adaeze")
  tab.click(tree_row("Gus"))
  expect tab.value("Name") == "Gus"
  expect heirs(tab)[0] == "Adaeze $40,000.01"
}

test "moving someone up the list moves the leftover cent" {
  tab = open_family()
  tab.click(tree_row("Kit"))
  tab.press("alt+shift+up")
  expect heirs(tab)[4..6] == ["Kit child of Ivo $6,666.67", "Jun child of Ivo $6,666.66"]
}

test "with every living branch removed, the remainder stays in the estate" {
  tab = open_family()
  for (name, others) in [
    ("Ada", "1 descendant"), ("Ben", "1 descendant"), ("Cora", "5 descendants"),
  ] {
    tab.click(tree_row(name))
    tab.click("Remove {name} and {others}")
  }

  tab.click("Step through this estate")
  tab.click("Step 6: Where it all went")
  expect tab.texts(css(".sum dd")) == ["$119,999.98", "$120,000.02", "$240,000.00"]
  expect tab.texts(css(".basin.for-family .caption")) == ["$0.00"]
  expect lines_of(tab, "Outcome")[4..6]
    == ["Family |  |  | $0.00", "Left in the estate no living heir |  |  | $120,000.02"]
  tab.click("Compare")
  expect tab.is_visible("The family tree has nobody alive, so there’s nothing to compare.")
}

test "a ninth generation is refused, with a reason" {
  tab = open_family()
  tab.click("Add to the first generation")
  for _ in 0..8 { tab.click("Add a child of Unnamed person") }
  expect tab.count(tree_row("Unnamed person")) == 8
  expect tab.is_visible("An estate can have up to 500 lines and people, in 8 generations.")
}
