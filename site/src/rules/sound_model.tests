// A slow version of README.md's estimate, for tests to compare with. It calls nothing that it
// checks, and works another way: by angles, whole-number crossings, and a string laid top by top.
import ./floor { Floor }
import ./geometry { Point }
import ./plan { Plan }

data Wall { from: (Int, Int), to: (Int, Int), height: Int }

// The agents who are at work, found by walking through each one's shift.
pub fn at_work(plan: Plan, time: Int) -> List<Int> {
  var found = List<Int>()
  for id, agent in plan.roster.agents {
    hours = match agent.shift else continue {
      :day => plan.roster.timetable.day
      :mid => plan.roster.timetable.mid
      :night => plan.roster.timetable.night
    }

    var now: Int = hours.start
    while now != hours.end {
      if now == time { found.push(id) }
      now = (now + 1) % 48
    }
  }

  found.sorted()
}

// An agent's voice at a place, as a multiple of the power of 0 dB.
pub fn power(plan: Plan, id: Int, place: Point) -> F64 {
  (agent, desk) = (plan.roster.agents[id], plan.floor.desks[plan.seats[id]])
  voice = match agent.voice {
    :soft => 54.0
    :normal => 60.0
    :loud => 66.0
  }

  (east, north) = (F64(place.x - desk.at.x) / 100.0, F64(desk.at.y - place.y) / 100.0)
  meters = east.hypot(north)
  angle = if meters == 0.0 {
    0.0
  } else {
    east.atan2(north) - F64(desk.facing + agent.swivel).to_radians()
  }

  var level = voice - 3.5 * (1.0 - angle.cos()) - 20.0 * max(meters, 0.3).log10()

  tops = walls_of(plan.floor).filter(wall => wall.height > 120).filter_map(wall => {
    share = try share_before(wall, (desk.at.x, desk.at.y), (place.x, place.y))
    (share * meters, F64(wall.height) / 100.0 - 1.2)
  })

  if not tops.is_empty() {
    level -= min(10.0 * (3.0 + 20.0 * (string_over(tops, meters) - meters) / 0.686).log10(), 15.0)
  }

  (10.0).pow(level / 10.0)
}

fn walls_of(floor: Floor) -> List<Wall> {
  var walls = List<Wall>()
  for it in floor.partitions {
    walls.push(Wall { from: (it.from.x, it.from.y), to: (it.to.x, it.to.y), height: it.height })
  }

  for screen in floor.screens {
    (x, y, angle) = (screen.at.x, screen.at.y, F64(screen.facing).to_radians())
    east = (70.0 * angle.cos()).round().to_int_clamped()
    south = (70.0 * angle.sin()).round().to_int_clamped()
    walls.push(Wall { from: (x - east, y - south), to: (x + east, y + south), height: 160 })
  }

  walls
}

// How much of the way from a mouth to an ear comes before a wall, if the wall is between them.
fn share_before(wall: Wall, mouth: (Int, Int), ear: (Int, Int)) -> F64? {
  (near, far) = (side(wall.from, wall.to, mouth), side(wall.from, wall.to, ear))
  if near * far >= 0 or side(mouth, ear, wall.from) * side(mouth, ear, wall.to) > 0 { return none }
  F64(near) / F64(near - far)
}

// This is in proportion to a place's distance from a line, and its sign says on which side.
fn side(from: (Int, Int), to: (Int, Int), place: (Int, Int)) -> Int {
  (to.0 - from.0) * (place.1 - from.1) - (to.1 - from.1) * (place.0 - from.0)
}

// From each corner, the string goes on to the point ahead that stands at the steepest angle.
fn string_over(tops: [(F64, F64)], meters: F64) -> F64 {
  var along = 0.0, rise = 0.0, length = 0.0
  loop {
    ahead = (tops + [(meters, 0.0)]).filter(top => top.0 > along)
    next = ahead.max_by(top => (top.1 - rise) / (top.0 - along)) else return length
    length += (next.0 - along).hypot(next.1 - rise)
    (along, rise) = next
  }
}
