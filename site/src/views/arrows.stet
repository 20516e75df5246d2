// An arrow from each troubled seat's worst neighbor to that seat.
import ../rules/desk_shape { chair_radius }
import ../rules/geometry { Vector }
import ../rules/spill { Reading }
import ../state/document
import ../state/viewing

pub view Arrows() {
  live desks = document.plan.floor.desks

  <g class="arrows">
    <marker
      id="tip"
      viewBox="0 0 10 10"
      refX="7"
      refY="5"
      markerWidth="5"
      markerHeight="5"
      orient="auto"
    >
      <path class="tip" d="M 0 0 L 10 5 L 0 10 Z"/>
    </marker>
    for reading in viewing.readings {
      worst = reading.worst() else continue
      if not is_drawn(reading) { continue }
      <path
        class="arrow"
        data-to="{reading.desk}"
        marker-end="url(#tip)"
        d={curve(@desks[worst.desk].at.vector(), @desks[reading.desk].at.vector())}
      />
    }
  </g>
}

// With an agent selected, just the arrows to and from them are drawn.
fn is_drawn(reading: Reading) -> Bool {
  focused = viewing.focused else return viewing.rate(reading) != :quiet
  reading.agent == focused.agent or reading.worst()?.agent == focused.agent
}

// It bows to one side, so that two agents who are each other's worst neighbor get separate arrows.
fn curve(from: Vector, to: Vector) -> Text {
  span = to - from
  bend = from + span * 0.5 + Vector { x: span.y, y: -span.x } * min(0.22, 40.0 / span.length())
  "M {text_of(off_head(from, bend))} Q {text_of(bend)} {text_of(off_head(to, bend))}"
}

// The place just outside a head, on the way to somewhere else.
fn off_head(head: Vector, toward: Vector) -> Vector {
  head + (toward - head) * (F64(chair_radius + 9) / (toward - head).length())
}

fn text_of(place: Vector) -> Text { "{place.x.round()} {place.y.round()}" }
