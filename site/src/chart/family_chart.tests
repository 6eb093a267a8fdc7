import test_tabs { BrowserTab, css, open_tab }
import ../helpers { tiles }
import ../rules/entries { Entry }
import ../rules/estate { Estate }
import ../rules/family { Person }

with test_tabs

fn open_with(people: [Person]) -> BrowserTab {
  tab = open_tab("/")
  assets: List<Entry> = [Entry { id: -1, amount: 760_000.00 }]
  tab.store(:local, "estate", estate.write(Estate { assets, classes: [], family: people }))
  tab
}

const okafors: List<Person> = [
  Person {
    id: 1,
    name: "Christopher Okafor Sr",
    is_living: false,
    children: [
      Person { id: 2, name: "Christopher Okafor Jr" },
      Person { id: 3, name: "Alexandra Okafor-Reyes" },
    ],
  },
]

test "each chart shows ordinary names whole" {
  chart: List<Text> = [
    "Remainder $760,000.00",
    "Christopher Okafor Sr all Died · $760,000.00",
    "Christopher Okafor Jr 1/2 $380,000.00",
    "Alexandra Okafor-Reyes 1/2 $380,000.00",
  ]
  tab = open_with(okafors)
  tab.click("Step 4: Where it all went")
  expect tiles(tab) == chart
  tab.click("Compare")
  expect tiles(tab) == chart + chart
}
