import test_tabs { BoundingBox, BrowserTab, css, open_tab }
import ../rules/entries { Class, Entry }
import ../rules/estate { Estate }
import ../rules/example { example }

with test_tabs

// Opens an estate of $850,000, with classes that are due $10,000 each.
fn open_with(class_names: [Text], width: Int) -> BrowserTab {
  classes = List.filled_by(class_names.size, i => Class {
    id: 100 + 2 * i,
    name: class_names[i],
    kind: :debts,
    entries: [Entry { id: 101 + 2 * i, amount: 10_000.00 }],
  })

  tab = open_tab("/")
  tab.resize(width, 800)
  assets: List<Entry> = [Entry { id: 1, amount: 850_000.00 }]
  tab.store(:local, "estate", estate.write(Estate { ..example, assets, classes }))
  tab
}

// Whether the matches and their names are between the sides of the picture, and of the window.
fn are_in_view(tab: BrowserTab, basins: Str) -> Bool {
  frames = [tab.bounding_box(css(".cascade")), tab.bounding_box(css("html"))]
  tab.bounding_boxes(css("{basins}, {basins} .basin-name"))
    .all(box => frames.all(frame => is_between_sides(box, frame)))
}

fn is_between_sides(box: BoundingBox, frame: BoundingBox) -> Bool {
  box.x > frame.x - 0.5 and box.x + box.width < frame.x + frame.width + 0.5
}

// How many lines each basin's name takes. The last is "Family", which takes one.
fn lines_of_names(tab: BrowserTab) -> List<F64> {
  heights = tab.bounding_boxes(css(".basin-name")).map(box => box.height)
  heights.map(height => (height / heights[heights.size - 1]).round())
}

const nine_classes: List<Text> = [
  "Costs of administration",
  "Funeral",
  "Family allowance",
  "Federal taxes",
  "Last illness",
  "State taxes",
  "Other debts",
  "Specific gifts",
  "General gifts",
]

test "nine classes and the family are all in view at 1280 pixels, with their words whole" {
  tab = open_with(nine_classes, 1280)
  tab.click("Step 10: General gifts")
  expect tab.count(css(".basin")) == 11
  expect are_in_view(tab, ".basin")
  expect lines_of_names(tab)[1] <= 2.0
}

test "the last of nine classes is in view at its step on a phone" {
  tab = open_with(nine_classes, 390)
  tab.click("Step 10: General gifts")
  expect tab.texts(css(".basin.current .basin-name")) == ["General gifts"]
  expect are_in_view(tab, ".basin.current")
}
