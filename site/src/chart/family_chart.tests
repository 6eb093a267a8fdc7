import test_tabs { BoundingBox, BrowserTab, css }
import ../helpers/driving { open_estate, save_elsewhere }
import ../helpers/reading { tiles }
import ../helpers/samples { shares_of }
import ../rules/entries { Entry }
import ../rules/estate { Estate }
import ../rules/family { Person }

with test_tabs

fn with_family(people: [Person]) -> Estate {
  Estate { assets: [Entry { id: -1, amount: 760_000.00 }], classes: [], family: people }
}

const okafors: List<Person> = [
  Person {
    id: 1,
    name: "Christopher Okafor Sr",
    is_living: false,
    children: [
      Person { id: 2, name: "Christopher Okafor Jr" },
      Person { id: 3, name: "Alexandra Okafor-Reyes" },
    ],
  },
]

test "each chart shows ordinary names whole" {
  chart: List<Text> = [
    "Remainder $760,000.00",
    "Christopher Okafor Sr all Died · $760,000.00",
    "Christopher Okafor Jr 1/2 $380,000.00",
    "Alexandra Okafor-Reyes 1/2 $380,000.00",
  ]
  tab = open_estate(with_family(okafors))
  tab.click("Step 4: Where it all went")
  expect tiles(tab) == chart
  tab.click("Compare")
  expect tiles(tab) == chart + chart
}

// Each has 24 characters, as a reader counts them.
const longest_names: List<Text> = [
  "Maximiliana Okafor-Reyes",
  "MOHAMMED WOODWARD-OKAFOR",
  "W".repeat(24),
  "l".repeat(24),
  "e\u{301}".repeat(24),
  "Щ".repeat(24),
  "山".repeat(24),
  "👩‍👧".repeat(24),
]

// A line of people who have died, each with `siblings` who live, and then `name`.
fn descended(name: Str, generations: Int, siblings: Size) -> List<Person> {
  var people: List<Person> = [Person { id: 0, name }]
  for generation in 1..=generations {
    others = List.filled_by(siblings, i => Person { id: generation * 100 + i + 1, name: "Ada" })
    people = [Person { id: generation * 100, name, is_living: false, children: people }] + others
  }

  people
}

fn is_inside(inner: BoundingBox, outer: BoundingBox) -> Bool {
  inner.x >= outer.x and inner.x + inner.width <= outer.x + outer.width
}

// Everyone in these families has a fraction.
fn expect_room_for_every_word(tab: BrowserTab) {
  [boxes, labels, details] = ["rect", ".tile-name", ".tile-detail"].map(
    it => tab.bounding_boxes(css(".tile:not(.remainder) {it}"))
  ) else panic("there are three")
  buttons = tab.bounding_boxes(css(".zoomable-buttons"))[0]
  expect not buttons.overlaps(tab.bounding_boxes(css(".remainder rect"))[0])
  for i, part in tab.bounding_boxes(css(".tile:not(.remainder) .tile-part")) {
    expect [labels[i], part, details[i]].all(it => is_inside(it, boxes[i]))
    expect not buttons.overlaps(boxes[i])
    expect labels[i].x + labels[i].width < part.x
    expect labels[i].y + labels[i].height / 2.0 < details[i].y
  }
}

test "any name of 24 characters is whole and in its box, beside a short fraction or a long one" {
  set_time_limit(120s)
  (generations, siblings) = each((1, 1), (2, 1), (7, 12))
  tab = open_estate(with_family([]))
  tab.click("Compare")
  for name in longest_names {
    save_elsewhere(tab, with_family(descended(name, generations, siblings)))
    expect tab.count(css(".tile-name", text: name)) == 2 * (generations + 1)
    expect_room_for_every_word(tab)
  }
}

test "a longer name is cut, and stays in its box" {
  tab = open_estate(with_family(descended("Maximiliana Okafor-Reyes Woodward-Lindqvist", 1, 1)))
  tab.click("Compare")
  expect tab.texts(css(".tile-name"))[1] == "Maximiliana Okafor-Reye…"
  expect_room_for_every_word(tab)
}

test "the box of a share has its taker's whole name" {
  tab = open_estate(Estate {
    assets: [Entry { id: -1, amount: 760_000.00 }],
    classes: [],
    family: [
      Person {
        id: 1,
        name: "MOHAMMED WOODWARD-OKAFOR",
        is_living: false,
        children: [Person { id: 2, name: "Al" }],
      },
    ],
    shares: shares_of([(:picked(1), :percent(50))]),
  })

  tab.click("Step 3: Divide MOHAMMED WOODWARD-OKAFOR’s share")
  expect tiles(tab)[0] == "MOHAMMED WOODWARD-OKAFOR’s share $380,000.00"
  expect is_inside(
    tab.bounding_box(css(".remainder .tile-name")),
    tab.bounding_box(css(".remainder rect")),
  )
}
