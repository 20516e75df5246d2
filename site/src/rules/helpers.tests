// Small plans for the rules' tests.
import ./floor { Floor, Room }
import ./geometry { Point, Pose }
import ./plan { Plan }
import ./roster { Agent, Roster }
import ./seating { Wish }
import ./shifts { Shift }

pub fn pose(x: Int, y: Int, facing: Int = 0) -> Pose { Pose { at: Point { x, y }, facing } }

// The desks and the agents are both numbered from 1, and agent N asks for desk N.
pub fn plan_of(desks: [Pose], shifts: [Shift], screens_owned: Int = 0) -> Plan {
  var floor = Floor(Room { width: 2000, depth: 1000 }, screens_owned), roster = Roster {}
  for desk in desks { _ = floor.add_desk(desk) }
  for i, shift in shifts { roster.add(Agent { name: "Agent {i + 1}", shift }) }
  Plan(floor, roster, roster.agents.keys().map(id => Wish { agent: id, desk: id }))
}

// Desks that face north, two meters apart from west to east.
pub fn row_of(count: Int) -> List<Pose> { List.filled_by(count, i => pose(100 + 200 * i, 200)) }

pub fn desks_of(plan: Plan) -> List<Int> { plan.seats.keys().sorted().map(id => plan.seats[id]) }
