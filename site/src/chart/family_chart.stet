// The family tree, or the branch that a share passes down, with ribbons of money along the splits
// that have been made.
import unicode
import extra/zoomable { Zoomable }
import ../parts/lettering
import ../rules/family { Person }
import ../rules/heirs
import ../rules/portions { Portion }
import ../rules/split { Split }
import ../state/saved { money }
import ../words/names
import ./layout { Flow, Place, Point, box_height }

const longest_whole_name = 24

// The sizes of type, as in family_chart.css.
const name_type = 13.0
const small_type = 12.0

// The space at each side of a box, and between its name and its fraction.
const margins = 28.0

// `splits` are those of `portion` that have been made. With `marks_latest`, the last stands out.
pub view FamilyChart(label: Str, portion: Portion, splits: [Split], marks_latest: Bool = false) {
  live source = name_of_source(portion)
  live box_width = box_width_for(@source, portion.stake.in_line(), portion.splits)
  live arranged = layout.arrange(portion.stake.in_line(), @box_width)

  // The arrow keys pan the picture while it has the focus, so they mustn't step as well.
  <div
    class="family-chart for-family"
    class.wide={@arranged.width > layout.least_width}
    on.keydown={event.stop_propagation()}
  >
    <Zoomable label={label}>
      <svg viewBox="-2 0 {@arranged.width + 4.0} {@arranged.height}" role="img" aria-label={label}>
        for place in @arranged.places key place.person.id {
          if not has_ribbon_from_parent(place.person.id, splits) {
            <Curve class="kinship" from={@arranged.right_edge(place.parent_at)} to={place.at}/>
          }
        }
        for index, division in splits key index {
          <g class.earlier={marks_latest and index < splits.size - 1}>
            <Ribbons flow={@arranged.flow(division)}/>
          </g>
        }
        <Tile
          at={@arranged.root}
          width={@box_width}
          look="remainder"
          name={
            if portion.is_whole_remainder() { "Remainder" } else { names.of_stake(portion.stake) }
          }
          shown={@source}
          detail={money(portion.cents)}
        />
        for place in @arranged.places key place.person.id {
          <Member place={place} width={@box_width} splits={splits}/>
        }
      </svg>
    </Zoomable>
    if not portion.is_whole_remainder() {
      <p class="scope muted">
        "This chart and its fractions are of {names.of_stake(portion.stake)}, {money(portion.cents)}."
      </p>
    }
  </div>
}

// Only the taker's own name counts towards the longest that's shown whole.
fn name_of_source(portion: Portion) -> Text {
  if portion.stake is :share(_, taker) { return "{shorten(names.of_person(taker))}’s share" }
  if portion.is_whole_remainder() { "Remainder" } else { "The rest" }
}

fn has_ribbon_from_parent(id: Int, splits: [Split]) -> Bool {
  splits.any(
    division => division.pot.through.size <= 1 and division.allotments.any(it => it.person.id == id)
  )
}

view Ribbons(flow: Flow) {
  for index, ribbon in flow.ribbons key index {
    <Curve
      class="ribbon"
      from={ribbon.from}
      to={ribbon.to}
      stroke-width={max(ribbon.thickness, 1.5)}
      pathLength="1"
    />
  }
  if flow.pool is some(pool) {
    height = pool.thickness + 10.0
    <rect
      class="pool"
      x={pool.at.x - 5.0}
      y={pool.at.y - height / 2.0}
      width="10"
      height={height}
      rx="5"
    />
  }
}

view Curve(from: Point, to: Point, ...path) {
  middle = (from.x + to.x) / 2.0
  <path d="M {from.x} {from.y} C {middle} {from.y} {middle} {to.y} {to.x} {to.y}" .../>
}

view Member(place: Place, width: F64, splits: [Split]) {
  (person, at) = (place.person, place.at)
  name = names.of_person(person)

  if heirs.allotment_of(person.id, splits) is some((cents, part)) {
    if person.is_living {
      <Tile at={at} width={width} look="heir" name={name} detail={money(cents)} part={part.text()}/>
    } else {
      <Tile
        at={at}
        width={width}
        look="died"
        name={name}
        detail="Died · {money(cents)}"
        part={part.text()}
      />
    }
  } else if not person.has_living_member() {
    <Tile at={at} width={width} look="died left-out" name={name} detail="Died · no share"/>
  } else if not person.is_living {
    <Tile at={at} width={width} look="died" name={name} detail="Died"/>
  } else if place.has_living_ancestor {
    <Tile at={at} width={width} look="left-out" name={name} detail="Ancestor still living"/>
  } else {
    <Tile at={at} width={width} look="waiting" name={name} detail="Living"/>
  }
}

view Tile(
  at: Point,
  width: F64,
  look: Literal,
  name: Str,
  detail: Str,
  part: Str = "",
  shown: Str? = none,
) {
  words = shown else shorten(name)

  // Fonts differ, so a name that might reach the fraction is held to the width that was allowed.
  is_tight = 1.75 * name_width(words) + part_width(part) + margins > width

  // A long amount is squeezed to fit, since cutting it short would change it.
  detail_width = min(lettering.width(detail) * small_type, width - 18.0)

  <g class="tile {look}" transform="translate({at.x} {at.y - box_height / 2.0})">
    <title>{name}</title>
    <rect width={width} height={box_height} rx="8"/>
    <Words
      class="tile-name"
      x="10"
      y="18"
      words={words}
      held_to={if is_tight { name_width(words) } else { none }}
    />
    <Words class="tile-part" x={width - 9.0} y="18" words={part} held_to={part_width(part)}/>
    <Words
      class="tile-detail"
      x="10"
      y="35"
      words={detail}
      held_to={if detail.char_count() > 21 { detail_width } else { none }}
    />
  </g>
}

view Words(words: Str, held_to: F64?, ...text) {
  <text textLength={held_to} lengthAdjust="spacingAndGlyphs" ...>{words}</text>
}

// Every box is wide enough for anyone's name, beside their fraction once they have one.
fn box_width_for(source: Str, people: [Person], splits: [Split]) -> F64 {
  var widest = name_width(source)
  for person in family.everyone(people) {
    widest = max(widest, name_width(shorten(names.of_person(person))))
  }

  for division in splits {
    part = part_width(division.part_each().text())
    for allotment in division.allotments {
      widest = max(widest, name_width(shorten(names.of_person(allotment.person))) + part)
    }
  }

  max(widest + margins, layout.least_box_width)
}

fn name_width(shown: Str) -> F64 { lettering.width(shown) * name_type }

fn part_width(part: Str) -> F64 { lettering.width(part) * small_type }

fn shorten(name: Str) -> Text {
  if unicode.grapheme_count(name) <= longest_whole_name { return name }
  "{unicode.first_graphemes(name, longest_whole_name - 1).trim()}…"
}

expect shorten("Zoë Okafor-Lindqvist de la Cruz") == "Zoë Okafor-Lindqvist de…"
