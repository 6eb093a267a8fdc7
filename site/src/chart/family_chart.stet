// The family tree, with ribbons of money along the splits that have been made.
import extra/zoomable { Zoomable }
import ../rules/heirs
import ../rules/split { Split }
import ../state/saved { money }
import ../words/names
import ./layout { Flow, Place, Point, box_height, box_width }

// With `marks_latest`, the last of `splits` stands out.
pub view FamilyChart(label: Str, remainder: Int, splits: [Split], marks_latest: Bool = false) {
  live arranged = layout.arrange(saved.estate.family)

  // The arrow keys pan the picture while it has the focus, so they mustn't step as well.
  <div class="family-chart for-family" on.keydown={event.stop_propagation()}>
    <Zoomable label={label}>
      <svg viewBox="-2 0 {@arranged.width + 4.0} {@arranged.height}" role="img" aria-label={label}>
        for place in @arranged.places key place.person.id {
          if not has_ribbon_from_parent(place.person.id, splits) {
            <Curve class="kinship" from={place.parent_at.right_edge()} to={place.at}/>
          }
        }
        for index, division in splits key index {
          <g class.earlier={marks_latest and index < splits.size - 1}>
            <Ribbons flow={@arranged.flow(division)}/>
          </g>
        }
        <Tile at={@arranged.root} look="remainder" name="Remainder" detail={money(remainder)}/>
        for place in @arranged.places key place.person.id {
          <Member place={place} splits={splits}/>
        }
      </svg>
    </Zoomable>
  </div>
}

fn has_ribbon_from_parent(id: Int, splits: [Split]) -> Bool {
  splits.any(it => it.pot.through.size <= 1 and it.shares.any(share => share.person.id == id))
}

view Ribbons(flow: Flow) {
  for index, ribbon in flow.ribbons key index {
    <Curve
      class="ribbon"
      from={ribbon.from}
      to={ribbon.to}
      stroke-width={max(ribbon.thickness, 1.5)}
      pathLength="1"
    />
  }
  if flow.pool is some(pool) {
    height = pool.thickness + 10.0
    <rect
      class="pool"
      x={pool.at.x - 5.0}
      y={pool.at.y - height / 2.0}
      width="10"
      height={height}
      rx="5"
    />
  }
}

view Curve(from: Point, to: Point, ...path) {
  middle = (from.x + to.x) / 2.0
  <path d="M {from.x} {from.y} C {middle} {from.y} {middle} {to.y} {to.x} {to.y}" .../>
}

view Member(place: Place, splits: [Split]) {
  (person, at) = (place.person, place.at)
  name = names.of_person(person)

  if heirs.share_of(person.id, splits) is some((cents, part)) {
    if person.is_living {
      <Tile at={at} look="heir" name={name} detail={money(cents)} part={part.text()}/>
    } else {
      <Tile at={at} look="died" name={name} detail="Died · {money(cents)}" part={part.text()}/>
    }
  } else if not person.has_living_member() {
    <Tile at={at} look="died left-out" name={name} detail="Died · no share"/>
  } else if not person.is_living {
    <Tile at={at} look="died" name={name} detail="Died"/>
  } else if place.has_living_ancestor {
    <Tile at={at} look="left-out" name={name} detail="Ancestor still living"/>
  } else {
    <Tile at={at} look="waiting" name={name} detail="Living"/>
  }
}

view Tile(at: Point, look: Literal, name: Str, detail: Str, part: Str = "") {
  // A long amount is squeezed to fit, since cutting it short would change it.
  squeezed_width = if detail.char_count() > 21 { box_width - 18.0 } else { none }

  <g class="tile {look}" transform="translate({at.x} {at.y - box_height / 2.0})">
    <title>{name}</title>
    <rect width={box_width} height={box_height} rx="8"/>
    <text class="tile-name" x="10" y="18">{shorten(name, max(16 - part.size, 5))}</text>
    <text class="tile-part" x={box_width - 9.0} y="18">{part}</text>
    <text
      class="tile-detail"
      x="10"
      y="35"
      textLength={squeezed_width}
      lengthAdjust="spacingAndGlyphs"
    >
      {detail}
    </text>
  </g>
}

fn shorten(name: Str, most: Int) -> Text {
  if name.char_count() <= most { return name }
  var short = ""
  for char in name.chars {
    if short.char_count() < most - 1 { short.push_char(char) }
  }

  "{short.trim()}…"
}

expect shorten("Zoë Okafor-Lindqvist", 8) == "Zoë Oka…"
