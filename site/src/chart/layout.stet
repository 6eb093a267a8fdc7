// Where everything goes in the picture of a family. Generations run from left to right.
import ../rules/family { Person }
import ../rules/split { Split }

pub const least_box_width = 142.0
pub const box_height = 44.0

const row_height = 52.0
const least_gap = 76.0
pub const least_width = 800.0
const full_ribbon = 38.0

// The middle of a box's left edge.
pub data Point { x: F64, y: F64 }

pub data Place { person: Person, at: Point, parent_at: Point, has_living_ancestor: Bool }

pub data Layout { width: F64, height: F64, box_width: F64, root: Point, places: List<Place> }

// Money that moves from one point to another. Its thickness is its part of the sum that's divided.
pub data Ribbon { from: Point, to: Point, thickness: F64 }

// Where pooled allotments meet on their way.
pub data Pool { at: Point, thickness: F64 }

// How one split is drawn.
pub data Flow { ribbons: List<Ribbon>, pool: Pool? }

pub fn arrange(people: [Person], box_width: F64) -> Layout {
  columns = F64(max(family.generations(people), 1))
  width = max(least_width, box_width + columns * (box_width + least_gap))

  // A small family gets a blank row above and below, which leaves room for the zoom buttons.
  margin = if rows_for(people) < 4 { 1 } else { 0 }
  root = Point { x: 0.0, y: middle_of(people, margin) }
  places = place(people, root, margin, (width - box_width) / columns, false)
  Layout { width, height: F64(rows_for(people) + 2 * margin) * row_height, box_width, root, places }
}

fn rows_for(people: [Person]) -> Int { max(people.sum(person => rows_for(person.children)), 1) }

fn middle_of(people: [Person], first_row: Int) -> F64 {
  (F64(first_row) + F64(rows_for(people)) / 2.0) * row_height
}

fn place(
  people: [Person],
  parent_at: Point,
  first_row: Int,
  stride: F64,
  has_living_ancestor: Bool,
) -> List<Place> {
  var places = List<Place>(), row = first_row
  for person in people {
    at = Point { x: parent_at.x + stride, y: middle_of(person.children, row) }
    places.push(Place { person, at, parent_at, has_living_ancestor })
    places += place(person.children, at, row, stride, has_living_ancestor or person.is_living)
    row += rows_for(person.children)
  }

  places
}

fn Layout.find(self, person: Person) -> Point {
  found = @places.first_where(it => it.person.id == person.id)
    else panic("the person isn't in the family")
  found.at
}

pub fn Layout.right_edge(self, box: Point) -> Point { Point { ..box, x: box.x + @box_width } }

pub fn Layout.flow(self, division: Split) -> Flow {
  thickness = full_ribbon * F64(division.pot.part.top) / F64(division.pot.part.bottom)
  sources = division.pot.through.map(person => @right_edge(@find(person)))
  takers = division.allotments.map(it => @find(it.person))
  if sources.size <= 1 {
    source = sources.first() else @right_edge(@root)
    return Flow { ribbons: fan_out(source, takers, thickness), pool: none }
  }

  meeting = Point {
    x: (sources[0].x + takers[0].x) / 2.0,
    y: (sources[0].y + sources[sources.size - 1].y) / 2.0,
  }

  inward = fan_out(meeting, sources, thickness).map(it => Ribbon { ..it, from: it.to, to: it.from })
  Flow {
    ribbons: inward + fan_out(meeting, takers, thickness),
    pool: Pool { at: meeting, thickness },
  }
}

// Cuts one ribbon into equal strands, which leave side by side.
fn fan_out(from: Point, ends: [Point], thickness: F64) -> List<Ribbon> {
  strand = thickness / F64(ends.size)
  List.filled_by(ends.size, i => Ribbon {
    from: Point { x: from.x, y: from.y - thickness / 2.0 + (F64(i) + 0.5) * strand },
    to: ends[i],
    thickness: strand,
  })
}
