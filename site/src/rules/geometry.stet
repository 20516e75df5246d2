// Places and lines on the floor. Lengths are in centimeters, x runs east and y runs south.

pub const longest_side = 5000

// What's saved is in whole centimeters, so things that are lined up stay exactly lined up.
pub type Centimeters = Int where 0 <= it <= longest_side
pub data Point { x: Centimeters, y: Centimeters }

pub fn Point.vector(self) -> Vector { Vector { x: F64(@x), y: F64(@y) } }

// A compass bearing, where 0 is north, at the top of the plan, and 90 is east.
pub type Bearing = Int where 0 <= it < 360

pub fn bearing(degrees: Int) -> Bearing { degrees.floor_mod(360) }

pub data Vector { x: F64 = 0.0, y: F64 = 0.0 }
pub Vector is vector

pub fn Vector.toward(facing: Bearing) -> Vector {
  radians = F64(facing).to_radians()
  Vector { x: radians.sin(), y: -radians.cos() }
}

pub fn Vector.length(self) -> F64 { (@x * @x + @y * @y).sqrt() }
pub fn Vector.dot(self, other: Vector) -> F64 { @x * other.x + @y * other.y }
pub fn Vector.cross(self, other: Vector) -> F64 { @x * other.y - @y * other.x }
pub fn Vector.degrees(self) -> F64 { @x.atan2(-@y).to_degrees() }

// The nearest point, or none if that's beyond the largest room.
pub fn Vector.point(self) -> Point? {
  Point { x: try @x.round().to_int(0, longest_side), y: try @y.round().to_int(0, longest_side) }
}

// Where something stands, and which way it faces.
pub data Pose { at: Point, facing: Bearing }

// The place that's so far ahead of a pose and so far to its right, to the nearest centimeter.
pub fn Pose.offset(self, ahead: Int, right: Int) -> Vector {
  forward = Vector.toward(@facing)
  sideways = Vector { x: -forward.y, y: forward.x }
  exact = @at.vector() + forward * F64(ahead) + sideways * F64(right)
  Vector { x: exact.x.round(), y: exact.y.round() }
}

pub data Segment { from: Vector, to: Vector }

pub fn Segment.length(self) -> F64 { (@to - @from).length() }

// The place that's a fraction of the way along.
pub fn Segment.at(self, fraction: F64) -> Vector { @from + (@to - @from) * fraction }

// The fraction of the way along this segment at which it passes through the other. The other's ends
// count, so that nothing slips through the joint between two walls.
pub fn Segment.crossing(self, other: Segment) -> F64? {
  (mine, theirs, gap) = (@to - @from, other.to - other.from, other.from - @from)
  turn = mine.cross(theirs)
  if turn == 0.0 { return none }
  along_mine = gap.cross(theirs) / turn
  along_theirs = gap.cross(mine) / turn
  if 0.0 < along_mine < 1.0 and 0.0 <= along_theirs <= 1.0 { along_mine } else { none }
}
