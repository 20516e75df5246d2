import ./helpers { night_row, scattered }
import ./shifts { Shift }

fn table_of(plan: Plan, crew: [Int]) -> SpillTable {
  desks = crew.map(agent => plan.floor.desks[plan.seats[agent]])
  SpillTable(plan, crew, desks, desks.map(desk => desk.at.vector()))
}

test "agents who sound the same are of one kind" {
  plan = night_row([:loud, :soft, :loud, :normal, :soft])
  expect table_of(plan, plan.roster.crew(:night)).kinds == [0, 1, 0, 2, 1]
}

test "from their own desks, agents spill what the readings say" (seed: u32, shift: Shift) {
  plan = scattered(seed)
  crew = plan.roster.crew(shift)
  found = table_of(plan, crew)
  for reading in spill.readings(plan, plan.roster.timetable.hours(shift).start) {
    headset = crew.find(reading.agent) else continue
    for member, agent in crew {
      heard = reading.voices.first_where(it => it.agent == agent)
      expect found.from(member, member)[headset] == (heard.map(it => Int(it.power)) else 0)
    }
  }
}
