// The people, and the shift that each of them works.
import unicode
import ./shifts { Hours, Shift, Time, Timetable, day_length }

// The levels are those a meter in front of the mouth, in A-weighted decibels.
pub table Voice | label: Str | decibels: F64 {
  soft          | "Soft"     | 54.0
  normal        | "Normal"   | 60.0
  loud          | "Loud"     | 66.0
}

// How far someone turns from looking straight across their desk, in degrees to the right.
pub type Swivel = Int where -90 <= it <= 90

// An agent who has no shift is on leave, and has no desk either.
pub data Agent { name: Text, shift: Shift?, voice: Voice = :normal, swivel: Swivel = 0 }

pub type Roster {
  pub timetable: Timetable = Timetable {},
  pub readonly agents: Map<Int, Agent> = Map(),
}
  // Neighbors are reported by name, so each agent has one of their own.
  claim every _, agent in @agents { name_key(agent.name) != "" }
  claim every one, a in @agents {
    every other, b in @agents { one == other or name_key(a.name) != name_key(b.name) }
  }

// A roster as it's saved, whose names haven't been checked.
pub data LooseRoster { timetable: Timetable = Timetable {}, agents: Map<Int, Agent> = Map() }

// This works out each name's key once. Testing the claims as they're written would do that for each
// pair, and a plan of 300 agents would take most of a second to read.
pub Roster is StandIn {
  fn stand_in(self) -> LooseRoster { LooseRoster { timetable: @timetable, agents: @agents } }

  fn from_stand_in(take loose: LooseRoster) -> Roster? {
    claim if result is some(roster) {
      roster.timetable == loose.timetable and identical(roster.agents, loose.agents)
    }

    var owners = Map<Text, Int>()
    for id, agent in loose.agents {
      invariant every done, it in loose.agents {
        _rest.has(done) or (name_key(it.name) != "" and owners.get(name_key(it.name)) == done)
      }

      key = name_key(agent.name)
      if key.is_empty() or owners.has(key) { return none }
      owners[key] = id
    }

    Roster { timetable: loose.timetable, agents: loose.agents }
  }
}

pub fn Roster.new(timetable: Timetable = Timetable {}) -> Roster { Roster { timetable } }

pub type BadName = blank | taken(by: Int)

// Two names have the same key if they differ only in capitals, spacing or invisible characters.
pub fn name_key(name: Str) -> Text {
  var shown = ""
  for char in name.chars {
    if unicode.is_default_ignorable(char) { continue }
    shown.push_char(if char.is_space() { ' ' } else { char })
  }

  unicode.name_key(shown.words().list().join(" "))
}

// It's empty for someone who has been removed.
pub fn Roster.name_of(self, id: Int) -> Text { @agents.get(id)?.name else "" }

pub fn Roster.shift_of(self, id: Int) -> Shift? { (try @agents.get(id)).shift }

pub fn Roster.hours_of(self, id: Int) -> Hours? { @timetable.hours(try @shift_of(id)) }

pub fn Roster.is_working(self, id: Int, time: Time) -> Bool {
  @shift_of(id) is some(shift) and @timetable.hours(shift).covers(time)
}

// Whether two agents are ever on the floor at the same time.
pub fn Roster.ever_meet(self, one: Int, other: Int) -> Bool {
  claim result == (any time: Time { @is_working(one, time) and @is_working(other, time) })

  first = @shift_of(one) else return false
  second = @shift_of(other) else return false
  @timetable.overlap(first, second)
}

// How many half hours of the day two agents are both at work.
pub fn Roster.time_together(self, one: Int, other: Int) -> Int {
  claim result == 0 or @ever_meet(one, other)

  first = @hours_of(one) else return 0
  second = @hours_of(other) else return 0
  var together = 0
  for time in 0..day_length {
    if first.covers(time) and second.covers(time) { together += 1 }
  }

  together
}

// The agents in roster order, which is the order that they were added in.
pub fn Roster.ids(self) -> List<Int> {
  claim every id: Int { result.has(id) == @agents.has(id) }

  @agents.keys().sorted()
}

pub fn Roster.crew(self, shift: Shift) -> List<Int> {
  claim every id: Int { result.has(id) == (@shift_of(id) == shift) }

  @agents.keys().filter(id => @shift_of(id) == shift).sorted()
}

pub fn Roster.add(edit self, agent: Agent) -> ignorable Int {
  claim succeeds == (old self).can_name(none, agent.name)
  claim if succeeds {
    not (old @agents).has(result) and @agents.get(result) == agent
  }

  claim every id, other in old @agents { @agents.get(id) == other }

  @check_name(none, agent.name)
  id = unused_id(@agents)
  @agents[id] = agent
  id
}

// Someone new goes last, unless a file has used the very last number.
pub fn unused_id(agents: Map<Int, Agent>) -> Int {
  claim not agents.has(result)

  var id = (agents.keys().max() else 0).checked_add(1) else 1
  while agents.has(id) { id += 1 }
  id
}

pub fn Roster.rename(edit self, id: Int, name: Str) {
  claim succeeds == (old self).can_name(id, name)
  claim if succeeds { @agents.get(id)?.name == name } else { identical(self, old self) }

  @check_name(id, name)
  @agents[id].name = name
}

pub fn Roster.remove(edit self, id: Int) { @agents.swap_remove(id) }

pub fn Roster.set_shift(edit self, id: Int, shift: Shift?) { @agents[id].shift = shift }
pub fn Roster.set_voice(edit self, id: Int, voice: Voice) { @agents[id].voice = voice }
pub fn Roster.set_swivel(edit self, id: Int, swivel: Swivel) { @agents[id].swivel = swivel }

// A name isn't blank, and nobody else has it. `owner` is none for someone new.
pub spec fn Roster.can_name(self, owner: Int?, name: Str) -> Bool {
  name_key(name) != ""
    and every id, agent in @agents { id == owner or name_key(agent.name) != name_key(name) }
}

fn Roster.check_name(self, owner: Int?, name: Str) {
  wanted = name_key(name)
  if wanted.is_empty() { fail BadName.blank }
  for id, agent in @agents {
    if id != owner and name_key(agent.name) == wanted { fail BadName.taken(id) }
  }
}
