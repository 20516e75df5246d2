// Moving, turning and placing furniture, so that it lands on the grid and stays inside the walls.
import ./desk_shape
import ./floor { Floor, Misfit, Partition, Room, screen_barrier }
import ./geometry { Point, Pose, Vector, bearing }

pub const grid = 10
pub const turn_step = 15

// A desk is known by its number, and the others by their places in the floor's lists.
pub type Piece = desk(Int) | partition(Int) | screen(Int)
pub type End = from | to

pub fn exists(floor: Floor, piece: Piece) -> Bool {
  match piece {
    :desk(number) => floor.desks.has(number)
    :partition(index) => floor.partitions.get(index) is not none
    :screen(index) => floor.screens.get(index) is not none
  }
}

pub fn counts(floor: Floor) -> (Int, Int, Int) {
  (floor.desks.size, floor.partitions.size, floor.screens.size)
}

// A partition has none, since it's set by its two ends.
pub fn pose_of(floor: Floor, piece: Piece) -> Pose? {
  match piece {
    :desk(number) => floor.desks[number]
    :partition(_) => none
    :screen(index) => floor.screens[index]
  }
}

// A desk's corners, or a barrier's two ends.
pub fn outline(floor: Floor, piece: Piece) -> List<Vector> {
  line = match piece {
    :desk(number) => return desk_shape.corners(floor.desks[number])
    :partition(index) => floor.partitions[index].barrier().line
    :screen(index) => screen_barrier(floor.screens[index]).line
  }

  [line.from, line.to]
}

pub fn end_of(partition: Partition, end: End) -> Point {
  if end == :from { partition.from } else { partition.to }
}

pub fn slide(edit floor: Floor, piece: Piece, by: Vector) {
  match piece {
    :desk(number) => floor.put_desk(number, fit_desk(floor.room, floor.desks[number], by))
    :screen(index) => floor.put_screen(index, fit_screen(floor.room, floor.screens[index], by))
    :partition(index) => {
      Partition { from, to, height } = floor.partitions[index]
      start = fit(floor.room, from, [from.vector(), to.vector()], by)
      finish = Point { x: to.x + start.x - from.x, y: to.y + start.y - from.y }
      floor.put_partition(index, Partition { from: start, to: finish, height })
    }
  }
}

// A piece that would swing through a wall is pushed back into the room.
pub fn face(edit floor: Floor, piece: Piece, degrees: Int) {
  pose = Pose { ..(pose_of(floor, piece) else return), facing: bearing(degrees) }
  if piece is :desk(number) {
    floor.put_desk(number, fit_desk(floor.room, pose, Vector {}))
  }

  if piece is :screen(index) {
    floor.put_screen(index, fit_screen(floor.room, pose, Vector {}))
  }
}

pub fn stretch(edit floor: Floor, index: Int, end: End, by: Vector) {
  partition = floor.partitions[index]
  held = end_of(partition, end)
  moved = fit(floor.room, held, [held.vector()], by)
  (from, to) = if end == :from { (moved, partition.to) } else { (partition.from, moved) }
  if from == to { fail Misfit.no_length }
  floor.put_partition(index, Partition { from, to, height: partition.height })
}

pub fn remove(edit floor: Floor, piece: Piece) {
  match piece {
    :desk(number) => floor.remove_desk(number)
    :partition(index) => floor.remove_partition(index)
    :screen(index) => floor.remove_screen(index)
  }
}

// A wall can't be moved in through a desk or a screen, even if its middle would still be inside.
pub fn resize(edit floor: Floor, room: Room) {
  ends = floor.barriers().flat_map(barrier => [barrier.line.from, barrier.line.to])
  corners = ends + floor.desks.values().flat_map(desk_shape.corners)
  is_too_narrow = room.width < floor.room.width and corners.any(it => it.x > F64(room.width))
  is_too_shallow = room.depth < floor.room.depth and corners.any(it => it.y > F64(room.depth))
  if is_too_narrow or is_too_shallow { fail Misfit.outside_room }

  floor.resize(room)
}

fn fit_desk(room: Room, desk: Pose, by: Vector) -> Pose {
  Pose { ..desk, at: fit(room, desk.at, desk_shape.corners(desk), by) }
}

fn fit_screen(room: Room, screen: Pose, by: Vector) -> Pose {
  line = screen_barrier(screen).line
  Pose { ..screen, at: fit(room, screen.at, [line.from, line.to], by) }
}

// Moves a shape's anchor about this far, to a grid point that keeps its corners in the room.
fn fit(room: Room, anchor: Point, corners: [Vector], by: Vector) -> Point {
  Point {
    x: fit_axis(anchor.x, corners.map(corner => corner.x), by.x, room.width),
    y: fit_axis(anchor.y, corners.map(corner => corner.y), by.y, room.depth),
  }
}

fn fit_axis(anchor: Int, corners: [F64], by: F64, wall: Int) -> Int {
  offsets = corners.map(corner => corner.to_int_clamped() - anchor)
  lowest = (-(offsets.min() else 0)).ceil_div(grid)
  highest = (wall - (offsets.max() else 0)).floor_div(grid)

  // A partition from an edited file may span the room and not fit between any two grid points.
  if lowest > highest { return anchor }
  ((F64(anchor) + by) / F64(grid)).round().to_int_clamped(lowest, highest) * grid
}
