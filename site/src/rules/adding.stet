// Puts new furniture where there's space for it. Each function returns the new piece.
import ./clearance
import ./desk_shape
import ./floor { Floor, Partition, screen_barrier }
import ./geometry { Point, Pose, Segment, Vector }
import ./pieces { Piece }

// The distance between two chairs in a row of desks.
const desk_pitch = 140

const new_partition_length = 200
const new_partition_height = 150

const origin = Pose { at: Point { x: 0, y: 0 }, facing: 0 }

// If there's space beside the selected desk, the new one continues its row.
pub fn desk(edit floor: Floor, selected: Piece?) -> Piece {
  if selected is some(:desk(number)) and beside(floor, floor.desks[number]) is some(pose) {
    return :desk(floor.add_desk(pose))
  }

  at = clearance.free_place(floor, desk_shape.corners(origin))
  :desk(floor.add_desk(Pose { at, facing: 0 }))
}

fn beside(floor: Floor, neighbor: Pose) -> Pose? {
  taken = clearance.footprints(floor)
  sides = [desk_pitch, -desk_pitch].filter_map(right => neighbor.offset(0, right).point())
  poses = sides.map(at => Pose { ..neighbor, at })
  poses.first_where(pose => clearance.is_clear(desk_shape.corners(pose), floor.room, taken))
}

pub fn partition(edit floor: Floor) -> Piece {
  line = Segment { from: Vector {}, to: Vector { x: F64(new_partition_length) } }
  from = clearance.free_place(floor, with_margin(line))
  to = Point { x: from.x + new_partition_length, y: from.y }
  floor.add_partition(Partition { from, to, height: new_partition_height })
  :partition(floor.partitions.size - 1)
}

pub fn screen(edit floor: Floor) -> Piece {
  at = clearance.free_place(floor, with_margin(screen_barrier(origin).line))
  floor.add_screens([Pose { at, facing: 0 }])
  :screen(floor.screens.size - 1)
}

// A box round a line that runs east, so that a new barrier stands apart and is easy to grab.
fn with_margin(line: Segment) -> List<Vector> {
  margin = Vector { y: 20.0 }
  [line.from - margin, line.to - margin, line.to + margin, line.from + margin]
}
