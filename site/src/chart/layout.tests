import ../rules/descent
import ../rules/example { example }

// Names the box or the pool at each end of each ribbon, with its thickness out of 36.
fn ribbons(method: descent.Method, index: Size) -> List<Text> {
  layout = arrange(example.family, least_box_width)
  flow = layout.flow(descent.divide(100, example.family, method)[index])
  flow.ribbons.map(ribbon => {
    from = name_at(layout, Point { ..ribbon.from, x: ribbon.from.x - layout.box_width })
    "{from} > {name_at(layout, ribbon.to)} {(ribbon.thickness * 36.0 / full_ribbon).to_fixed(0)}"
  })
}

fn name_at(layout: Layout, point: Point) -> Text {
  if point.x == 0.0 { return "root" }
  found = layout.places.first_where(it => {
    (it.at.x - point.x).abs() < 1.0 and (it.at.y - point.y).abs() < box_height / 2.0
  })

  found?.person.name else "pool"
}

expect ribbons(:by_branch, 0) == ["root > Ada 12", "root > Ben 12", "root > Cora 12"]
expect ribbons(:by_branch, 2) == ["Cora > Gus 4", "Cora > Hana 4", "Cora > Ivo 4"]

expect ribbons(:by_generation, 1) == [
  "Ben > pool 12",
  "Cora > pool 12",
  "pool > Farah 6",
  "pool > Gus 6",
  "pool > Hana 6",
  "pool > Ivo 6",
]

test "boxes stay in the picture, and never overlap" (people: List<Person>, extra_width: u8) {
  box_width = least_box_width + F64(extra_width)
  layout = arrange(people, box_width)
  for i, one in layout.places {
    expect one.at.x + box_width < layout.width + 0.01
    expect box_height / 2.0 <= one.at.y <= layout.height - box_height / 2.0
    for other in layout.places[..i] {
      expect (one.at.x - other.at.x).abs() > box_width or (one.at.y - other.at.y).abs() > box_height
    }
  }
}
