// The changes that buttons, fields and keys make. One that's refused says why, and changes nothing.
import widgets/toasts
import ../rules/adding
import ../rules/floor { Floor, Height, Misfit, Partition }
import ../rules/geometry { Vector }
import ../rules/pieces { Piece }
import ../rules/plan { Plan }
import ../rules/roster { Roster, Swivel }
import ../rules/seating { NoFreeDesk }
import ./document
import ./viewing

table reason(misfit: Misfit) -> Str {
  :outside_room     => "That would leave furniture outside the room. Move it in first."
  :chairs_too_close => "That would put one chair on top of another."
  :no_length        => "A partition's two ends can't meet."
  :no_space         => "There's no clear space for that. Move something, or enlarge the room."
  :no_spare_screens => "All of the center's screens are already on the floor."
  :screens_in_use   => "More screens than that are on the floor. Put some away first."
}

fn refuse(why: Str) { toasts.show(why, kind: :warning) }

fn refuse_unseated(name: Str) {
  refuse("{name} would have no desk for their whole shift. Add or free a desk first.")
}

// Returns false if the change was refused.
pub fn change_floor(change: fn(edit Floor) fails Misfit) -> ignorable Bool {
  var floor = copy document.saved.floor
  change(edit floor) catch misfit {
    refuse(reason(misfit))
    return false
  }

  next = document.saved.with_floor(floor) catch NoFreeDesk(standing) {
    refuse_unseated(viewing.name_of(standing.agent))
    return false
  }

  document.commit(next)
  true
}

// Returns false if the change was refused.
fn change_roster(change: fn(edit Roster)) -> ignorable Bool {
  before = copy document.saved
  var roster = copy before.roster
  change(edit roster)
  next = before.with_roster(roster) catch NoFreeDesk(standing) {
    refuse_unseated(roster.agents[standing.agent].name)
    return false
  }

  document.commit(next)
  announce_moves(before)
  true
}

pub fn add_desk() {
  change_floor(floor => viewing.select(adding.desk(edit floor, viewing.selected)))
}

pub fn add_partition() {
  change_floor(floor => viewing.select(adding.partition(edit floor)))
}

pub fn add_screen() {
  change_floor(floor => viewing.select(adding.screen(edit floor)))
}

// Moves a piece by whole steps of the grid.
pub fn nudge(piece: Piece, east: Int, south: Int) {
  by = Vector { x: F64(east), y: F64(south) } * F64(pieces.grid)
  change_floor(floor => pieces.slide(edit floor, piece, by))
}

// Turns a piece clockwise by whole steps.
pub fn turn(piece: Piece, steps: Int) {
  pose = pieces.pose_of(document.saved.floor, piece) else return
  change_floor(floor => pieces.face(edit floor, piece, pose.facing + steps * pieces.turn_step))
}

pub fn set_height(index: Int, height: Height) {
  change_floor(floor => floor.put_partition(index, Partition { ..floor.partitions[index], height }))
}

pub fn set_swivel(agent: Int, swivel: Swivel) {
  change_roster(roster => roster.agents[agent].swivel = swivel)
}

pub fn remove(piece: Piece) {
  before = copy document.saved
  if not change_floor(floor => pieces.remove(edit floor, piece)) { return }
  viewing.select(none)
  announce_moves(before)
}

// Tells of everyone whom a change has sent to another desk, since that may be out of sight.
fn announce_moves(before: Plan) {
  moved = document.saved.seats.filter((agent, desk) => (before.seats.get(agent) else desk) != desk)
  if moved.is_empty() { return }
  moves = moved.map((agent, desk) => "{viewing.name_of(agent)} to desk {desk}")
  toasts.show("Moved {moves.join(", ")}.")
}
