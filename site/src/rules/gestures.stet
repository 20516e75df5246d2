// What it does to a plan to take hold of something and drag it.
import ./desk_shape
import ./geometry { Pose, Vector }
import ./pieces { End, Piece, turn_step }
import ./plan { Plan }

// A piece, the handle that turns it, one end of a partition, or the agent in a chair.
pub type Grip = body(Piece) | turn_handle(Piece) | end(Int, End) | sitter(Int)

// An agent who's dropped further than this from any desk goes back to their own.
const reach = 90.0

// A desk's handle is behind its chair, where it covers no other desk.
pub fn turn_handle(pose: Pose) -> Vector { pose.offset(-70, 0) }

// `by` is the whole way from where the drag began, and `plan` is as it was then.
pub fn drag(plan: Plan, grip: Grip, by: Vector) -> Plan {
  claim if succeeds { result.roster == plan.roster }

  // Dragging a head moves no furniture, and dragging furniture reseats nobody.
  claim if succeeds {
    if grip is :sitter(_) {
      result.floor == plan.floor
    } else {
      every id, desk in plan.seats { result.seats.get(id) == desk }
    }
  }

  var floor = copy plan.floor
  match grip {
    :body(piece) => pieces.slide(edit floor, piece, by)
    :end(index, end) => pieces.stretch(edit floor, index, end, by)
    :sitter(agent) => return carry(plan, agent, by)
    :turn_handle(piece) => {
      pose = pieces.pose_of(floor, piece) else return plan
      degrees = (pose.at.vector() - turn_handle(pose) - by).degrees()
      steps = (degrees / F64(turn_step)).round().to_int_clamped(-360, 360)
      pieces.face(edit floor, piece, steps * turn_step)
    }
  }

  plan.with_floor(floor)
}

fn carry(plan: Plan, agent: Int, by: Vector) -> Plan {
  desks = plan.floor.desks
  place = desks[plan.seats[agent]].at.vector() + by
  near = desks.keys().filter(desk => distance(desks[desk], place) <= reach)
  nearest = near.min_by(desk => distance(desks[desk], place)) else return plan
  plan.with_agent_at(agent, nearest)
}

fn distance(desk: Pose, place: Vector) -> F64 {
  min((desk.at.vector() - place).length(), (desk_shape.middle(desk) - place).length())
}
