// How desks, people and barriers are drawn. The plan's units are centimeters.
import ../rules/desk_shape { chair_radius, far_edge, half_width, near_edge }
import ../rules/floor { Barrier }
import ../rules/geometry { Pose }
import ../rules/rating
import ../rules/roster { Agent }
import ../rules/spill { Reading }
import ../state/viewing

// A name with more letters than this would run off its desk.
const longest_label = 10

// Things are drawn at the origin, facing north, and this puts them in their places.
pub fn placed(pose: Pose) -> Text { "translate({pose.at.x} {pose.at.y}) rotate({pose.facing})" }

pub fn desk_title(number: Int, is_out: Bool) -> Text {
  if is_out { "Desk {number}, out of service" } else { "Desk {number}" }
}

pub view DeskTop(pose: Pose, is_out: Bool = false) {
  <g transform={placed(pose)} class.out-of-service={is_out}>
    <rect
      class="desk-top"
      x={-half_width}
      y={-far_edge}
      width={2 * half_width}
      height={far_edge - near_edge}
      rx="6"
    />
    <circle class="chair" r={chair_radius - 6}/>
    if is_out {
      <path class="cross" d="M -18 -18 L 18 18 M 18 -18 L -18 18"/>
    }
  </g>
}

// The words run along the desk, and are never upside down.
pub view DeskLabel(number: Int, pose: Pose, name: Str?, is_out: Bool = false) {
  live middle = desk_shape.middle(pose)

  <g
    class="desk-label"
    data-label="{number}"
    transform="translate({@middle.x} {@middle.y}) rotate({(pose.facing + 90) % 180 - 90})"
  >
    <text class="desk-number" x={12 - half_width} y="-18">{number}</text>
    if name is some(sitter) { <text class="sitter-name" y="2">{shortened(sitter)}</text> }
    if is_out { <text class="desk-status" y="4">"Out of service"</text> }
  </g>
}

fn shortened(name: Str) -> Text {
  if name.char_count() <= longest_label { return name }
  var label = ""
  for letter in name.chars {
    if label.char_count() < longest_label - 1 { label.push_char(letter) }
  }

  "{label.trim()}…"
}

// A head from above, with a nose that points the way it faces and a headset's two earpieces.
pub view Sitter(pose: Pose, agent: Agent, reading: Reading) {
  <g
    class="sitter rated-{viewing.rate(reading).name}"
    transform="translate({pose.at.x} {pose.at.y})"
  >
    <g class="facing" transform="rotate({pose.facing + agent.swivel})">
      <path class="head" d="M -11 -21 L 0 -37 L 11 -21 Z"/>
      <circle class="head" r={chair_radius}/>
      <path class="headset" d="M -27 -7 v 14 M 27 -7 v 14"/>
    </g>
    <text class="level">
      if rating.level_of(reading.total()) is some(level) { "{level}" } else { "–" }
    </text>
  </g>
}

// A higher barrier is drawn thicker.
pub view BarrierLine(barrier: Barrier, ...line) {
  <line
    x1={barrier.line.from.x}
    y1={barrier.line.from.y}
    x2={barrier.line.to.x}
    y2={barrier.line.to.y}
    stroke-width={barrier.height / 20}
    ...
  />
}
