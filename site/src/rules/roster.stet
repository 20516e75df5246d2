// The people, and the shift that each of them works.
import unicode
import ./shifts { Hours, Shift, Time, Timetable, day_length }

// The levels are those a meter in front of the mouth, in A-weighted decibels.
pub table Voice | label: Str | decibels: F64 {
  soft          | "Soft"     | 54.0
  normal        | "Normal"   | 60.0
  loud          | "Loud"     | 66.0
}

// How far someone turns from looking straight across their desk, in degrees to the right.
pub type Swivel = Int where -90 <= it <= 90

// An agent who has no shift is on leave, and has no desk either.
pub data Agent { name: Text, shift: Shift?, voice: Voice = :normal, swivel: Swivel = 0 }

pub data Roster { timetable: Timetable = Timetable {}, agents: Map<Int, Agent> = Map() }

pub fn Roster.shift_of(self, id: Int) -> Shift? { (try @agents.get(id)).shift }

pub fn Roster.hours_of(self, id: Int) -> Hours? { @timetable.hours(try @shift_of(id)) }

pub fn Roster.is_working(self, id: Int, time: Time) -> Bool {
  @shift_of(id) is some(shift) and @timetable.hours(shift).covers(time)
}

// Whether two agents are ever on the floor at the same time.
pub fn Roster.ever_meet(self, one: Int, other: Int) -> Bool {
  claim result == (any time: Time { @is_working(one, time) and @is_working(other, time) })

  first = @shift_of(one) else return false
  second = @shift_of(other) else return false
  @timetable.overlap(first, second)
}

// How many half hours of the day two agents are both at work.
pub fn Roster.time_together(self, one: Int, other: Int) -> Int {
  claim result == 0 or @ever_meet(one, other)

  first = @hours_of(one) else return 0
  second = @hours_of(other) else return 0
  var together = 0
  for time in 0..day_length {
    if first.covers(time) and second.covers(time) { together += 1 }
  }

  together
}

pub fn Roster.crew(self, shift: Shift) -> List<Int> {
  claim every id: Int { result.has(id) == (@shift_of(id) == shift) }

  @agents.keys().filter(id => @shift_of(id) == shift).sorted()
}

pub fn Roster.add(edit self, take agent: Agent) -> ignorable Int {
  id = (@agents.keys().max() else 0) + 1
  @agents[id] = agent
  id
}

// Whoever has this name, however it's capitalized or spaced.
pub fn Roster.find(self, name: Str) -> Int? {
  wanted = unicode.name_key(name)
  @agents.keys().first_where(id => unicode.name_key(@agents[id].name) == wanted)
}
