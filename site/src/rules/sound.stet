// How loud one voice is at one place. Levels are in A-weighted decibels.
import ./floor { Barrier }
import ./geometry { Segment, Vector }

// The height of a seated agent's mouth, and so of a headset's microphone.
pub const mouth_height = 120

// A voice is this much quieter straight behind the head than straight ahead.
const loss_behind = 7.0

// The wavelength at 500 Hz, where speech is strongest.
const wavelength = 68.6

// Sound also bounces off the ceiling, so no row of partitions stops more than this.
const most_barrier_loss = 15.0

// Nearer than this, a mouth no longer acts as a point.
const least_distance = 30.0

// Decibels can't be added up, but powers can. Each is a multiple of the power of 0 dB, and is a
// whole number so that sums and comparisons are exact.
pub type Power = Int where 1 <= it <= 1_000_000_000

pub fn power_of(decibels: F64) -> Power {
  (10.0).pow(decibels / 10.0).round().to_int_clamped(1, 1_000_000_000)
}

pub fn decibels_of(power: Int) -> F64 { 10.0 * F64(power).log10() }

// `forward` has a length of 1, and `decibels` is the level a meter that way.
pub data Source { mouth: Vector, forward: Vector, decibels: F64 }

// A point of a path as seen from the side: how far along it is, and how far above the mouth.
pub data Top { along: F64, rise: F64 }

// A voice's way to one place, and the three things that it loses on the way.
pub data Path { decibels: F64, length: F64, cosine: F64, tops: List<Top> }

pub fn Source.path_to(self, place: Vector, barriers: [Barrier]) -> Path {
  line = Segment { from: @mouth, to: place }
  length = line.length()
  cosine = if length == 0.0 { 1.0 } else { @forward.dot(place - @mouth) / length }
  tops = barriers.filter_map(barrier => top_on(line, barrier))
  Path { decibels: @decibels, length, cosine, tops }
}

// Where a line meets a barrier, if it does.
pub fn top_on(line: Segment, barrier: Barrier) -> Top? {
  fraction = try line.crossing(barrier.line)
  Top { along: fraction * line.length(), rise: F64(barrier.height - mouth_height) }
}

pub fn Path.direction_loss(self) -> F64 { loss_behind * (1.0 - @cosine) / 2.0 }

// A voice loses 6 dB each time the distance doubles. It's negative at under a meter.
pub fn Path.distance_loss(self) -> F64 { 20.0 * (max(@length, least_distance) / 100.0).log10() }

// This is the screening formula of ISO 9613-2, after Maekawa.
pub fn Path.barrier_loss(self) -> F64 {
  if @tops.all(top => top.rise <= 0.0) { return 0.0 }
  min(10.0 * (3.0 + 20.0 * @detour() / wavelength).log10(), most_barrier_loss)
}

pub fn Path.level(self) -> F64 {
  @decibels - @direction_loss() - @distance_loss() - @barrier_loss()
}

pub fn Path.power(self) -> Power { power_of(@level()) }

// How much further the sound goes over the barriers than it would in a straight line.
pub fn Path.detour(self) -> F64 {
  corners = @taut_string()
  var over = 0.0
  for i in 1..corners.size { over += step(corners[i - 1], corners[i]).length() }
  over - @length
}

// The corners of a string that's pulled tight from the mouth to the far end, over every barrier.
pub fn Path.taut_string(self) -> List<Top> {
  var corners: List<Top> = [Top { along: 0.0, rise: 0.0 }]
  raised = @tops.filter(top => top.rise > 0.0).sorted_by(top => (top.along, top.rise))
  for next in raised + [Top { along: @length, rise: 0.0 }] {
    while corners.size >= 2
        and is_slack(corners[corners.size - 2], corners[corners.size - 1], next) {
      corners.pop()
    }

    corners.push(next)
  }

  corners
}

// Whether a string from `before` to `after` clears `middle` without bending.
fn is_slack(before: Top, middle: Top, after: Top) -> Bool {
  step(before, middle).cross(step(before, after)) >= 0.0
}

fn step(from: Top, to: Top) -> Vector {
  Vector { x: to.along - from.along, y: to.rise - from.rise }
}
