import test_tabs { css, open_tab }
import ../helpers/driving { estate_name, fill, open_entry }
import ../helpers/reading { assets_total, lines_of }

with test_tabs

test "an estate can be entered from nothing" {
  tab = open_tab("/")
  tab.click("Enter your own estate")
  expect tab.is_focused(estate_name)
  fill(tab, estate_name, "Sam Reyes")
  fill(tab, "Name of asset", "Savings")
  fill(tab, "Amount for Savings", "100")
  for name in ["Una", "Vic", "Wen"] {
    tab.click("Add to the first generation")
    fill(tab, "Name", name)
  }

  tab.click("Statement")
  expect tab.texts(css("h1")) == ["Estate of Sam Reyes"]
  expect lines_of(tab, "Heirs")
    == ["Una | 1/3 | $33.34", "Vic | 1/3 | $33.33", "Wen | 1/3 | $33.33", "Total | all | $100.00"]
}

test "a new asset takes the focus, is counted, and outlasts a reload" {
  tab = open_entry()
  tab.click("Add an asset")
  fill(tab, css("input:focus"), "Bicycle")
  fill(tab, "Amount for Bicycle", "$1,200.5")
  expect tab.value("Amount for Bicycle") == "1,200.50"
  expect assets_total(tab) == "$241,200.50"
  tab.reload()
  expect lines_of(tab, "Assets")[4..] == ["Bicycle | $1,200.50", "Total | $241,200.50"]
}
