import test_tabs { css, open_tab }
import ./helpers { lines_of }
import ./rules/entries { Entry }
import ./rules/estate { Estate }
import ./rules/family { Person }

with test_tabs

test "every screen fits a phone" {
  tab = open_tab("/")
  tab.resize(360, 740)
  tab.click(each("Enter", "Step through", "Compare", "Statement"))
  expect not tab.overflows_horizontally(css("html"))
}

test "the largest estate is exact to the cent, and is printed in full" {
  set_time_limit(120s)
  largest = Estate {
    assets: List.filled_by(200, i => Entry { id: i, amount: 999_999_999_999.99 }),
    classes: [],
    family: List.filled_by(300, i => Person { id: 200 + i, name: "Heir {i}" }),
  }

  tab = open_tab("/")
  tab.store(:local, "estate", estate.write(largest))
  tab.click("Statement")
  tab.set_printing(true)
  heirs = lines_of(tab, "Heirs")
  expect heirs.size == 301

  // 19,999,999,999,999,800 cents is 300 times 66,666,666,666,666.
  expect heirs[299] == "Heir 299 | 1/300 | $666,666,666,666.66"
  expect heirs[300] == "Total | all | $199,999,999,999,998.00"
}

test "clicking and typing at random never breaks the page" {
  set_time_limit(120s)
  tab = open_tab("/")
  tab.click(each("Enter", "Step through", "Compare", "Statement"))
  tab.run_random_steps(50)
}
