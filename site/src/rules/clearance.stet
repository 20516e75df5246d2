// Finds floor space where something new can stand without running into anything.
import ./desk_shape
import ./floor { Floor, Misfit, Room }
import ./geometry { Point, Segment, Vector }

// The corners of a rectangle, in order.
pub type Footprint = List<Vector>

// A thin strip along a barrier. It stops short of the ends, so that barriers can meet at a corner.
pub fn strip(line: Segment) -> Footprint {
  along = (line.to - line.from) / line.length()
  across = Vector { x: -along.y, y: along.x }
  (start, end) = (line.from + along * 4.0, line.to - along * 4.0)
  [start + across, end + across, end - across, start - across]
}

pub fn footprints(floor: Floor) -> List<Footprint> {
  desks = floor.desks.map((_, desk) => desk_shape.corners(desk))
  desks + floor.barriers().map(barrier => strip(barrier.line))
}

pub fn is_clear(shape: [Vector], room: Room, taken: [Footprint]) -> Bool {
  is_inside(shape, room)
    and taken.all(other => is_beyond_a_side(shape, other) or is_beyond_a_side(other, shape))
}

// A barrier's ends are left out of its strip, but they have to be inside the walls too.
pub fn can_stand(line: Segment, room: Room, taken: [Footprint]) -> Bool {
  is_inside([line.from, line.to], room) and is_clear(strip(line), room, taken)
}

fn is_inside(corners: [Vector], room: Room) -> Bool {
  corners.all(corner => 0.0 <= corner.x <= F64(room.width) and 0.0 <= corner.y <= F64(room.depth))
}

// Two rectangles are apart if one lies wholly beyond some side of the other.
fn is_beyond_a_side(shape: [Vector], other: [Vector]) -> Bool {
  for i, corner in shape {
    outward = corner - shape[(i + 1) % shape.size]
    if other.all(place => (place - corner).dot(outward) >= 0.0) { return true }
  }

  false
}

// The place nearest the middle of the room where a shape fits. It's given as if at the origin.
pub fn free_place(floor: Floor, shape: [Vector]) -> Point {
  room = floor.room
  var places = List<Point>()
  for y in 0..=room.depth by 20 {
    for x in 0..=room.width by 20 { places.push(Point { x, y }) }
  }

  places.sort_by(place => (2 * place.x - room.width).abs() + (2 * place.y - room.depth).abs())
  taken = footprints(floor)
  places.first_where(place => is_clear(shape.map(it => it + place.vector()), room, taken))
    else fail Misfit.no_space
}
