// One voice's way to a headset, as a drawing from the side and as a sum.
import ../rules/sound { Path, Top, mouth_height }

// The drawing is always this wide, so a long path is squeezed. Heights keep one scale.
const talker_x = 34.0
const listener_x = 286.0
const scale = 0.42

fn x_of(path: Path, top: Top) -> F64 {
  (talker_x + (listener_x - talker_x) * top.along / path.length).round()
}

fn y_of(rise: F64) -> F64 { (-(F64(mouth_height) + rise) * scale).round() }

pub view SideView(path: Path, talker: Str, listener: Str) {
  live top = min(y_of(path.tops.map(it => it.rise).max() else 0.0), y_of(25.0)) - 18.0
  live string = path.taut_string().map(corner => "{x_of(path, corner)},{y_of(corner.rise)}")

  <svg viewBox="0 {@top} 320 {20.0 - @top}" role="img" aria-label="The path, seen from the side">
    <path class="ground" d="M 0 0 H 320"/>
    for i, barrier in path.tops key i {
      x = x_of(path, barrier)
      <path class="barrier" d="M {x} 0 V {y_of(barrier.rise)}"/>
    }
    <path class="straight" d="M {talker_x} {y_of(0.0)} H {listener_x}"/>
    <polyline class="string" points={@string.join(" ")}/>
    <Seated x={talker_x - 8.0}/>
    <Seated x={listener_x + 8.0}/>
    <text x="4" y="15">{talker}</text>
    <text x="316" y="15" text-anchor="end">{listener}</text>
  </svg>
}

view Seated(x: F64) {
  <g class="figure" transform="translate({x} 0)">
    <circle cy={y_of(5.0)} r="8"/>
    <rect x="-10" y="-42" width="20" height="24" rx="7"/>
    <path d="M -12 -16 H 12 M 0 -16 V -2 M -8 -1 H 8"/>
  </g>
}

pub view Sum(path: Path) {
  live angle = path.cosine.clamp(-1.0, 1.0).acos().to_degrees()
  live in_the_way = path.tops.count(top => top.rise > 0.0)

  <dl class="sum">
    <div><dt>"Voice, 1 m ahead"</dt><dd>{path.decibels.to_fixed(1)}</dd></div>
    <div><dt>"Facing {@angle.to_fixed(0)}° away"</dt><dd>{signed(path.direction_loss())}</dd></div>
    <div>
      <dt>"{(path.length / 100.0).to_fixed(1)} m apart"</dt><dd>{signed(path.distance_loss())}</dd>
    </div>
    <div>
      <dt>
        if @in_the_way == 0 {
          "No partition to go over"
        } else {
          "{path.detour().to_fixed(0)} cm detour over {@in_the_way.with_noun("partition", "partitions")}"
        }
      </dt>
      <dd>{signed(path.barrier_loss())}</dd>
    </div>
    <div class="total"><dt>"At the headset"</dt><dd>"{path.level().to_fixed(1)} dB"</dd></div>
  </dl>
}

// A loss as the change that it makes.
fn signed(loss: F64) -> Text {
  size = loss.abs().to_fixed(1)
  if size == "0.0" { size } else if loss > 0.0 { "−{size}" } else { "+{size}" }
}
