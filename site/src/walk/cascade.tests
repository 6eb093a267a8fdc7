import test_tabs { BoundingBox, BrowserTab, css, open_tab }
import ../helpers/driving { open_estate, open_with_the_club_paid, save_elsewhere }
import ../helpers/samples { shares_of, typed }
import ../rules/entries { Class, Entry }
import ../rules/estate { Estate }
import ../rules/family { Person }

with test_tabs

fn open_with(class_names: [Text], width: Int) -> BrowserTab {
  tab = open_tab("/")
  tab.resize(width, 800)
  set_classes(tab, class_names)
  tab
}

// The estate has $850,000, and each class is due $10,000.
fn set_classes(tab: BrowserTab, class_names: [Text]) {
  classes = List.filled_by(class_names.size, i => Class {
    id: 100 + 2 * i,
    name: class_names[i],
    kind: :debts,
    entries: [Entry { id: 101 + 2 * i, amount: 10_000.00 }],
  })

  assets: List<Entry> = [Entry { id: 1, amount: 850_000.00 }]
  save_elsewhere(tab, Estate { assets, classes, family: [] })
}

// Whether the matches and their names are between the sides of the picture, and of the window.
fn are_in_view(tab: BrowserTab, basins: Str) -> Bool {
  frames = [tab.bounding_box(css(".cascade")), tab.bounding_box(css("html"))]
  tab.bounding_boxes(css("{basins}, {basins} .basin-name"))
    .all(box => frames.all(frame => is_between_sides(box, frame)))
}

fn is_between_sides(box: BoundingBox, frame: BoundingBox) -> Bool {
  box.x > frame.x - 0.5 and box.x + box.width < frame.x + frame.width + 0.5
}

// How many lines each basin's name takes. The last is "Family", which takes one.
fn lines_of_names(tab: BrowserTab) -> List<F64> {
  heights = tab.bounding_boxes(css(".basin-name")).map(box => box.height)
  heights.map(height => (height / heights[heights.size - 1]).round())
}

const nine_classes: List<Text> = [
  "Costs of administration",
  "Funeral",
  "Family allowance",
  "Federal taxes",
  "Last illness",
  "State taxes",
  "Other debts",
  "Specific gifts",
  "General gifts",
]

test "nine classes and the family are all in view at 1280 pixels, with their words whole" {
  tab = open_with(nine_classes, 1280)
  tab.click("Step 10: General gifts")
  expect tab.count(css(".basin")) == 11
  expect are_in_view(tab, ".basin")
  expect lines_of_names(tab)[1] <= 2.0
}

test "the last of nine classes is in view at its step on a phone" {
  tab = open_with(nine_classes, 390)
  tab.click("Step 10: General gifts")
  expect tab.texts(css(".basin.current .basin-name")) == ["General gifts"]
  expect are_in_view(tab, ".basin.current")
}

fn expect_nothing_to_overlap(tab: BrowserTab) {
  boxes = tab.bounding_boxes(css(".vessel, .basin-name, .caption"))
  for i, box in boxes {
    // Those that only touch don't overlap.
    inside = BoundingBox { ..box, y: box.y + 0.5, height: box.height - 1.0 }
    expect not boxes[..i].any(other => other.overlaps(inside))
  }
}

// A scroll bar takes 15 of the window's 1280 pixels.
test "up to ten classes are all in view at 1280 pixels, and words of 14 letters stay whole" {
  set_time_limit(120s)
  tab = open_with([], 1265)
  tab.click("Next step")
  for word in [Text("administration"), "Recommendation", "(ADMINISTRATION),", "W".repeat(14)] {
    for count in 0..=10 {
      set_classes(tab, List.filled(count, word))
      expect are_in_view(tab, ".basin")
      expect lines_of_names(tab)[1..].all(lines => lines == 1.0)
      expect_nothing_to_overlap(tab)
    }
  }
}

test "ten classes are all in view at 1280 pixels, however long their names are" {
  name = each("W".repeat(80), "Funeral/administration ".repeat(3), "Nachlassverbindlichkeiten")
  tab = open_with(List.filled(10, name), 1265)
  expect are_in_view(tab, ".basin")
  expect_nothing_to_overlap(tab)
}

test "the current basin is in view at any step and any width, and the page stays where it is" {
  set_time_limit(120s)
  count = each(4, 11, 40)
  tab = open_with(List.filled(count, Text("Costs of administration")), 1280)
  for width in [320, 800, 1000, 1280] {
    tab.resize(width, 500)
    expect are_in_view(tab, ".basin.current")
    top = tab.bounding_box(css("html")).y
    for key in ["right", "right", "left"] {
      for _ in 0..count / 3 + 1 { tab.press(key) }
      expect are_in_view(tab, ".basin.current")
    }

    expect tab.bounding_box(css("html")).y == top
    expect not tab.overflows_horizontally(css("html"))
    expect_nothing_to_overlap(tab)
  }

  tab.click("Step {count + 2}: Where it all went")
  tab.click("Statement")
  tab.resize(390, 800)
  tab.click("Step through")
  expect tab.texts(css(".basin.current .basin-name")) == ["Family"]
  expect are_in_view(tab, ".basin.current")
}

test "the remainder's basin is in view beside ten classes, while it's part full" {
  tab = open_estate(Estate {
    assets: [Entry { id: 1, amount: 8_500_000.00 }],
    classes: List.filled_by(10, i => Class { id: 100 + i, name: "administration", kind: :debts }),
    family: [Person { id: 2 }],
    shares: shares_of([(typed("Xia"), :percent(50))]),
  })

  tab.resize(1265, 800)
  tab.click("Step 12: Share the remainder")
  expect tab.texts(css(".basin.current .caption")) == ["$4,250,000.00 so far"]
  expect are_in_view(tab, ".basin")
  expect_nothing_to_overlap(tab)
}

fn levels_of_gifts(tab: BrowserTab) -> List<Text?> {
  [".vessel", ".compartment"].map(
    part => tab.attribute(css(".basin.for-gifts {part} > .water"), "style")
  )
}

test "a ticked gift's compartment fills at its step, and the others find their own level" {
  tab = open_with_the_club_paid()
  tab.click("Step through")
  expect levels_of_gifts(tab) == ["height: 0%;", "height: 0%;"]
  tab.click("Step 5: Gifts in the will")
  expect levels_of_gifts(tab) == ["height: 73.3%;", "height: 100%;"]
  expect tab.texts(css(".short .caption")) == ["about 76.1% paid"]
}
