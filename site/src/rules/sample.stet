// The floor that a first visit shows: four pods of six desks, and a row along the east wall.
import ./floor { Floor, Partition, Room }
import ./geometry { Point, Pose }
import ./plan { Plan }
import ./roster { Agent, Roster, Voice }
import ./seating { Wish }
import ./shifts { Shift }

data Post { name: Str, desk: Int, voice: Voice = :normal }

const day_crew = [
  Post { name: "Amihan", desk: 1 },
  Post { name: "Paolo", desk: 2, voice: :loud },
  Post { name: "Bea", desk: 3 },
  Post { name: "Carlo", desk: 4 },
  Post { name: "Dalisay", desk: 6, voice: :soft },
  Post { name: "Enzo", desk: 7 },
  Post { name: "Faye", desk: 9 },
  Post { name: "Gelo", desk: 11 },
  Post { name: "Hiraya", desk: 13 },
  Post { name: "Iñigo", desk: 15, voice: :soft },
  Post { name: "Jasmin", desk: 17 },
  Post { name: "Kiko", desk: 25 },
  Post { name: "Liza", desk: 27, voice: :soft },
]

const mid_crew = [
  Post { name: "Marco", desk: 8 },
  Post { name: "Nica", desk: 12, voice: :soft },
  Post { name: "Oscar", desk: 18 },
  Post { name: "Pia", desk: 19 },
  Post { name: "Rafa", desk: 20 },
  Post { name: "Sam", desk: 22, voice: :soft },
  Post { name: "Tess", desk: 24, voice: :loud },
  Post { name: "Migs", desk: 28 },
]

// They sit together for company, which is the worst that they could do for their callers.
const night_crew = [
  Post { name: "Tala", desk: 19 },
  Post { name: "Vince", desk: 20, voice: :loud },
  Post { name: "Wena", desk: 21 },
  Post { name: "Xander", desk: 22 },
  Post { name: "Ysa", desk: 23, voice: :soft },
  Post { name: "Zeny", desk: 24 },
  Post { name: "Bayani", desk: 15 },
]

pub fn plan() -> Plan {
  var roster = Roster(), wishes = List<Wish>()
  for shift in Shift.all {
    for post in crew(shift) {
      agent = roster.add(Agent { name: post.name, shift, voice: post.voice }) catch _ {
        panic("the sample uses a name twice")
      }

      wishes.push(Wish { agent, desk: post.desk })
    }
  }

  Plan(furnished_floor(), roster, wishes) catch _ { panic("the sample doesn't fit its own floor") }
}

pub fn empty_plan() -> Plan {
  Plan(Floor(Room { width: 1400, depth: 860 }, 4), Roster(), []) catch _ {
    panic("nobody needs a desk")
  }
}

fn crew(shift: Shift) -> [Post] {
  match shift {
    :day => day_crew
    :mid => mid_crew
    :night => night_crew
  }
}

fn furnished_floor() -> Floor {
  var floor = Floor(Room { width: 1400, depth: 860 }, 8)
  for (x, y) in [(170, 220), (690, 220), (170, 640), (690, 640)] {
    for i in 0..3 { _ = floor.add_desk(pose(x + 140 * i, y - 90, 180)) }
    for i in 0..3 { _ = floor.add_desk(pose(x + 140 * i, y + 90, 0)) }
  }

  for i in 0..4 { _ = floor.add_desk(pose(1290, 220 + 140 * i, 90)) }
  floor.add_partition(partition(100, 220, 520, 220, 140))
  floor.add_partition(partition(620, 220, 1040, 220, 140))
  floor.add_partition(partition(100, 640, 520, 640, 140))
  floor.add_partition(partition(1140, 100, 1140, 460, 200))
  floor.add_screens([pose(240, 710, 90), pose(1310, 430, 0)])
  floor
}

fn pose(x: Int, y: Int, facing: Int) -> Pose { Pose { at: Point { x, y }, facing } }

fn partition(x1: Int, y1: Int, x2: Int, y2: Int, height: Int) -> Partition {
  Partition { from: Point { x: x1, y: y1 }, to: Point { x: x2, y: y2 }, height }
}
