// A drawing of which systems rely on which. It marks all that would fail with the one that's
// pointed at, or else with `subject`.
import extra/zoomable { Zoomable }
import ../../share/model { System }
import ../../share/outage { Outage }
import ./map_layout { Place, lay_out }

const box_width = 190
const box_height = 30
const column_width = 290
const row_height = 38
const margin = 20
const longest_label = 23

pub view SystemMap(systems: [System], subject: Text? = none) {
  var pointed_at: Text? = none

  live places = lay_out(systems)
  live failed: List<Text> = if (@pointed_at else subject) is some(id) { [id] } else { [] }
  live outage = Outage(systems, @failed)
  live columns = (@places.map(it => it.column).max() else 0) + 1
  live rows = (@places.map(it => it.row).max() else 0) + 1
  live width = 2 * margin + (@columns - 1) * column_width + box_width
  live height = 2 * margin + (@rows - 1) * row_height + box_height

  <figure>
    <Zoomable label="Map of systems" class="sheet">
      <svg viewBox="0 0 {@width} {@height}" width={@width} height={@height}>
        for to in @places key to.system.id {
          for from in @places
              if to.system.details.relies_on.has(from.system.id)
              key from.system.id {
            <Link from={from} to={to} is_down={@outage.has(from.system.id)}/>
          }
        }
        for place in @places key place.system.id {
          <Box
            place={place}
            is_failed={@failed.has(place.system.id)}
            is_down={@outage.has(place.system.id)}
            on.point={@pointed_at = if value { place.system.id } else { none }}
          />
        }
      </svg>
    </Zoomable>
    <figcaption>
      "A failure spreads along the arrows. Point at a system to see what goes down with it."
    </figcaption>
  </figure>
}

fn left_of(place: Place) -> Int { margin + place.column * column_width }
fn middle_of(place: Place) -> Int { margin + place.row * row_height + box_height / 2 }

view Link(from: Place, to: Place, is_down: Bool) {
  (x1, y1, x2, y2) = (left_of(from) + box_width, middle_of(from), left_of(to), middle_of(to))

  <g class="link" class.down={is_down}>
    <path d="M {x1} {y1} C {x1 + 55} {y1} {x2 - 65} {y2} {x2 - 7} {y2}"/>
    <polygon points="{x2},{y2} {x2 - 8},{y2 - 4} {x2 - 8},{y2 + 4}"/>
  </g>
}

view Box(place: Place, is_failed: Bool, is_down: Bool, on.point: Bool) {
  live name = place.system.details.name

  // By itself, a link would be taken for HTML's, which an SVG doesn't draw.
  <g>
    <a
      href="/systems/{place.system.id}"
      aria-label={@name}
      class="box"
      class.down={is_down}
      class.failed={is_failed}
      on.pointerenter={on.point(true)}
      on.pointerleave={on.point(false)}
      on.focus={on.point(true)}
      on.blur={on.point(false)}
    >
      <rect
        x={left_of(place)}
        y={middle_of(place) - box_height / 2}
        width={box_width}
        height={box_height}
        rx="7"
      />
      <text x={left_of(place) + 12} y={middle_of(place) + 5}>{shortened(@name)}</text>
    </a>
    if place.system.is_example {
      (x, y) = (left_of(place) + box_width - 58, middle_of(place) - box_height / 2 - 5)
      <g class="example">
        <rect x={x} y={y} width="52" height="13" rx="4"/>
        <text x={x + 26} y={y + 10}>"Example"</text>
      </g>
    }
  </g>
}

fn shortened(name: Str) -> Text {
  if name.char_count() <= longest_label { name } else { "{name.first_chars(longest_label - 1)}…" }
}
