// Changes to the room and its furniture. One that's refused says why, and changes nothing.
import ../rules/adding
import ../rules/floor { Floor, Height, Limit, Misfit, Partition, Room, ScreenCount }
import ../rules/geometry { Vector }
import ../rules/pieces { Piece }
import ./document
import ./notices
import ./viewing

// Returns false if the change was refused.
fn change_floor(change: fn(edit Floor) fails Misfit) -> ignorable Bool {
  var floor = copy document.saved.floor
  change(edit floor) catch misfit {
    notices.misfit(misfit)
    return false
  }

  document.attempt(plan => plan.with_floor(floor))
}

pub fn add_desk() {
  change_floor(floor => viewing.reach(adding.desk(edit floor, viewing.selected)))
}

pub fn add_partition() {
  change_floor(floor => viewing.reach(adding.partition(edit floor)))
}

pub fn add_screen() {
  change_floor(floor => viewing.reach(adding.screen(edit floor)))
}

fn grid_steps(east: Int, south: Int) -> Vector {
  Vector { x: F64(east), y: F64(south) } * F64(pieces.grid)
}

pub fn nudge(piece: Piece, east: Int, south: Int) {
  change_floor(floor => pieces.slide(edit floor, piece, grid_steps(east, south)))
}

pub fn stretch(index: Int, east: Int, south: Int) {
  change_floor(floor => pieces.stretch(edit floor, index, :to, grid_steps(east, south)))
}

// Turns a piece clockwise by whole steps.
pub fn turn(piece: Piece, steps: Int) {
  pose = pieces.pose_of(document.saved.floor, piece) else return
  change_floor(floor => pieces.face(edit floor, piece, pose.facing + steps * pieces.turn_step))
}

// Marks a desk as out of service, or puts it back.
pub fn toggle_service(desk: Int) {
  document.attempt(plan => plan.with_desk_out(desk, not plan.floor.out_of_service.has(desk)))
}

pub fn set_height(index: Int, height: Height) {
  change_floor(floor => floor.put_partition(index, Partition { ..floor.partitions[index], height }))
}

pub fn set_up(room: Room, screens_owned: ScreenCount, limit: Limit) {
  change_floor(floor => {
    pieces.resize(edit floor, room)
    floor.set_screens_owned(screens_owned)
    floor.limit = limit
  })
}

pub fn remove(piece: Piece) {
  if change_floor(floor => pieces.remove(edit floor, piece)) { viewing.select(none) }
}
