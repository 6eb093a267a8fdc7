import test_tabs { BrowserTab, css, open_tab }
import ../helpers/driving { estate_name, fill, open_entry, tree_row }
import ../helpers/reading { assets_total, lines_of }

with test_tabs

test "an estate can be entered from nothing" {
  tab = open_tab("/")
  tab.click("Enter your own estate")
  expect tab.is_focused(estate_name)
  fill(tab, estate_name, "Sam Reyes")
  fill(tab, "Name of asset", "Savings")
  fill(tab, "Amount for Savings", "100")
  for name in ["Una", "Vic", "Wen"] {
    tab.click("Add to the first generation")
    fill(tab, "Name", name)
  }

  tab.click("Statement")
  expect tab.texts(css("h1")) == ["Estate of Sam Reyes"]
  expect lines_of(tab, "Heirs")
    == ["Una | 1/3 | $33.34", "Vic | 1/3 | $33.33", "Wen | 1/3 | $33.33", "Total | all | $100.00"]
}

fn add_named(tab: BrowserTab, button: Str, name: Str) {
  tab.click(button)
  fill(tab, css("input:focus"), name)
}

test "the small estate in README.md runs as it's shown there" {
  tab = open_entry()
  tab.click("Start a blank estate")
  fill(tab, css("input:focus"), "Sam Reyes")
  fill(tab, "Name of asset", "Savings")
  fill(tab, "Amount for Savings", "10,000.01")
  add_named(tab, "Add a debt to Funeral and fees", "Funeral home")
  fill(tab, "Amount for Funeral home", "3,000")
  add_named(tab, "Add a gift to Gifts in the will", "Library")
  fill(tab, "Amount for Library", "1,000")
  for name in ["Una", "Vic"] { add_named(tab, "Add to the first generation", name) }
  tab.click("Has died")
  add_named(tab, "Add a child of Vic", "Wen")
  tab.click(tree_row("Vic"))
  add_named(tab, "Add a child of Vic", "Xia")

  tab.click("Statement")
  expect tab.texts(css("h1")) == ["Estate of Sam Reyes"]
  expect tab.texts(css(".reconciliation"))
    == ["Paid $10,000.01 + remaining $0.00 = estate $10,000.01"]
  expect lines_of(tab, "Funeral and fees")[0] == "Funeral home | $3,000.00 | – | $3,000.00"
  expect lines_of(tab, "Gifts in the will")[0] == "Library | $1,000.00 | – | $1,000.00"
  expect tab.texts(css(".family thead th")) == ["Heir", "Part of remainder", "Paid"]
  expect lines_of(tab, "Heirs") == [
    "Una | 1/2 | $3,000.01",
    "Wen child of Vic | 1/4 | $1,500.00",
    "Xia child of Vic | 1/4 | $1,500.00",
    "Total | all | $6,000.01",
  ]

  tab.click("Enter")
  fill(tab, "Amount for Savings", "3,600")
  tab.click("Statement")
  expect lines_of(tab, "Funeral and fees")[0] == "Funeral home | $3,000.00 | – | $3,000.00"
  expect lines_of(tab, "Gifts in the will")[0] == "Library | $1,000.00 | $400.00 | $600.00"
  expect tab.has_text(css(".family"), "so the family gets nothing.")
}

test "a new asset takes the focus, is counted, and outlasts a reload" {
  tab = open_entry()
  tab.click("Add an asset")
  fill(tab, css("input:focus"), "Bicycle")
  fill(tab, "Amount for Bicycle", "$1,200.5")
  expect tab.value("Amount for Bicycle") == "1,200.50"
  expect assets_total(tab) == "$241,200.50"
  tab.reload()
  expect lines_of(tab, "Assets")[4..] == ["Bicycle | $1,200.50", "Total | $241,200.50"]
}
