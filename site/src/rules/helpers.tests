// Small plans for the rules' tests.
import random
import ./floor { Floor, Partition, Room }
import ./geometry { Bearing, Point, Pose }
import ./plan { Plan }
import ./roster { Agent, Roster, Swivel, Voice }
import ./seating { Seats, Wish }
import ./shifts { Hours, Shift, Timetable, day_length }

pub fn pose(x: Int, y: Int, facing: Int = 0) -> Pose { Pose { at: Point { x, y }, facing } }

// The desks and the agents are both numbered from 1, and agent N asks for desk N.
pub fn plan_of(desks: [Pose], shifts: [Shift], screens_owned: Int = 0) -> Plan {
  var floor = Floor(Room { width: 2000, depth: 1000 }, screens_owned), roster = Roster()
  for desk in desks { _ = floor.add_desk(desk) }
  for i, shift in shifts { roster.add(Agent { name: "Agent {i + 1}", shift }) }
  Plan(floor, roster, roster.agents.keys().map(id => Wish { agent: id, desk: id }))
}

// Desks that face north, two meters apart from west to east.
pub fn row_of(count: Int) -> List<Pose> { List.filled_by(count, i => pose(100 + 200 * i, 200)) }

// Five desks side by side, with a night agent at each that has a voice.
pub fn night_row(voices: [Voice?]) -> Plan {
  var roster = Roster(), wishes = List<Wish>()
  for i, voice in voices {
    agent = roster.add(Agent { name: "Agent {i + 1}", shift: :night, voice: voice else continue })
    wishes.push(Wish { agent, desk: i + 1 })
  }

  Plan(plan_of(List.filled_by(5, i => pose(100 + 140 * i, 200)), []).floor, roster, wishes)
}

// Ninety-six desks in eight rows, and no agents.
pub fn large_floor() -> Plan {
  plan_of(
    List.filled_by(96, i => pose(100 + i % 12 * 150, 80 + i / 12 * 120, facing: i / 12 % 2 * 180)),
    [],
  )
}

// A sheet with this many names on Day, Mid, Night and leave.
pub fn crews(sizes: [Int; 4]) -> Text {
  var text = "Name,Shift"
  for i, shift in ["Day", "Mid", "Night", "On leave"] {
    for number in 1..=sizes[i] { text.add("\nAgent {i + 1}-{number},{shift}") }
  }

  text
}

pub fn desks_of(plan: Plan) -> List<Int> { plan.seats.keys().sorted().map(id => plan.seats[id]) }

pub fn with_limit(plan: Plan, limit: Int) -> Plan {
  var floor = copy plan.floor
  floor.limit = limit
  plan.with_floor(floor)
}

pub type Few = Int where 0 <= it <= 5
pub type Jitter = Int where 0 <= it <= 100

// A small plan for a test to generate: six desks in two loose rows, and four agents.
pub data Sketch {
  desks: [(Jitter, Jitter, Bearing); 6],
  agents: [(Shift, Voice, Swivel); 4],
  timetable: Timetable,
  screens_owned: Few,
  has_partition: Bool,
}

pub fn Sketch.plan(self) -> Plan {
  var floor = Floor(Room { width: 800, depth: 600 }, @screens_owned)
  for i, (x, y, facing) in @desks {
    _ = floor.add_desk(pose(100 + i % 3 * 200 + x, 100 + i / 3 * 250 + y, facing: facing))
  }

  if @has_partition {
    (from, to) = (Point { x: 0, y: 280 }, Point { x: 450, y: 280 })
    floor.add_partition(Partition { from, to, height: 150 })
  }

  var roster = Roster(timetable: @timetable)
  for i, (shift, voice, swivel) in @agents {
    roster.add(Agent { name: "Agent {i + 1}", shift, voice, swivel })
  }

  Plan(floor, roster, [])
}

// A cluttered plan of twelve desks and ten agents, some on leave, with barriers at any angle. Half
// of the seeds keep to a coarse grid, where paths graze the barriers' ends and voices tie.
pub fn scattered(seed: u32) -> Plan {
  var dice = random.new(seed), floor = Floor(Room { width: 800, depth: 600 }, 6)
  is_coarse = seed % 2 == 0
  while floor.desks.size < 12 {
    _ = floor.add_desk(any_pose(edit dice, is_coarse)) catch :chairs_too_close { continue }
  }

  for _ in 0..dice.below(5) { floor.add_screens([any_pose(edit dice, is_coarse)]) }
  for _ in 0..dice.below(6) {
    from = any_pose(edit dice, is_coarse).at
    to = any_pose(edit dice, is_coarse).at
    if from != to {
      floor.add_partition(Partition { from, to, height: 100 + 10 * dice.below(15) })
    }
  }

  var roster = Roster()
  for shift in Shift.all {
    start = dice.below(day_length)
    roster.timetable.hours(shift) = Hours { start, end: (start + 1 + dice.below(30)) % day_length }
  }

  for number in 1..=10 {
    (shift, voice) = (Shift.all.get(dice.below(4)), Voice.all[dice.below(3)])
    swivel = if is_coarse { 0 } else { dice.below(181) - 90 }
    roster.add(Agent { name: "Agent {number}", shift, voice, swivel })
  }

  Plan(floor, roster, [])
}

fn any_pose(edit dice: random.Rng, is_coarse: Bool) -> Pose {
  (step, turn) = if is_coarse { (100, 45) } else { (1, 1) }
  (x, y) = (dice.below(800 / step + 1) * step, dice.below(600 / step + 1) * step)
  pose(x, y, facing: dice.below(360 / turn) * turn)
}

// Every way to seat everyone. It knows nothing of the order that the code works in.
pub fn seatings(roster: Roster, desks: [Int], seats: Seats) -> List<Seats> {
  agent = roster.agents.keys()
      .first_where(id => roster.shift_of(id) is not none and not seats.has(id))
    else return [seats]

  free = desks.filter(desk => {
    seats.all((other, taken) => taken != desk or roster.time_together(agent, other) == 0)
  })

  free.flat_map(desk => {
    var more = copy seats
    more[agent] = desk
    seatings(roster, desks, more)
  })
}

// Each shift may start early or run on into the next.
pub fn any_timetable(edit dice: random.Rng) -> Timetable {
  Timetable {
    day: Hours { start: 12 - dice.below(4) / 3, end: 28 + dice.below(4) / 3 },
    mid: Hours { start: 28 - dice.below(4) / 3, end: 44 + dice.below(4) / 3 },
    night: Hours { start: 44 - dice.below(4) / 3, end: 12 + dice.below(4) / 3 },
  }
}

// The desks that a slow model may use, worked out apart from the code's own list.
pub fn usable_desks(floor: Floor) -> List<Int> {
  Set.of(floor.desks.keys()).difference(floor.out_of_service).keys()
}

// Three or four desks in service, and about as many agents as they hold. Some may be on leave, and
// half of the floors have one more desk, which is out of service.
pub fn any_full_plan(edit dice: random.Rng) -> Plan {
  has_dead_desk = dice.below(2) == 0
  var floor = copy plan_of(row_of(3 + dice.below(2) + Int(has_dead_desk)), []).floor
  if has_dead_desk {
    floor.set_out_of_service(1 + dice.below(floor.desks.size), true)
  }

  loop {
    var roster = Roster(timetable: any_timetable(edit dice))
    for i in 0..3 + dice.below(4) {
      roster.add(Agent { name: "{i}", shift: Shift.all.get(dice.below(10) / 3) })
    }

    var wishes = roster.agents.keys().map(agent => Wish { agent, desk: 1 + dice.below(5) })
    dice.shuffle(edit wishes)
    return Plan(floor, roster, wishes) catch _ { continue }
  }
}
