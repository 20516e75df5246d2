// Takes a sheet into a plan, as one change.
import ./plan { Plan }
import ./reseating { NoRoom }
import ./roster { Agent, LooseRoster, Roster, name_key, unused_id }
import ./seating { Seats }
import ./sheet { Entry, Sheet }

// What becomes of the agents who aren't in the sheet.
pub table Missing | label: Str {
  stay            | "Stay as they are"
  leave           | "Go on leave"
  remove          | "Are removed"
}

pub fn merge(plan: Plan, sheet: Sheet, missing: Missing) -> Plan {
  roster = merged_roster(plan.roster, sheet, missing)
  reseating.reseat(plan, roster, named_desks(roster, sheet))
}

// The agents are put in roster order, so that two plans which are equal get the same seats.
fn merged_roster(roster: Roster, sheet: Sheet, missing: Missing) -> Roster {
  var agents = Map.of(roster.agents.keys().sorted(), id => (id, roster.agents[id]))
  known = Set.of(agents.values().map(agent => name_key(agent.name)))
  for key, entry in sheet {
    if not known.has(key) {
      agents[unused_id(agents)] = Agent { name: entry.name, shift: none }
    }
  }

  // Removals come last, or someone new could be given the number of someone who's going.
  var kept = Map<Int, Agent>()
  for id, agent in agents { kept[id] = updated(agent, sheet, missing) else continue }
  Roster.from_stand_in(LooseRoster { timetable: roster.timetable, agents: kept })
    else panic("each entry is under its own name's key, which isn't blank")
}

fn updated(agent: Agent, sheet: Sheet, missing: Missing) -> Agent? {
  match (sheet.get(name_key(agent.name)), missing) {
    (some(entry), _) => Agent { ..agent, shift: entry.shift, voice: entry.voice else agent.voice }
    (none, :stay) => agent
    (none, :leave) => Agent { ..agent, shift: none }
    (none, :remove) => none
  }
}

fn named_desks(roster: Roster, sheet: Sheet) -> Seats {
  var named = Seats()
  for id, agent in roster.agents {
    named[id] = sheet.get(name_key(agent.name))?.desk else continue
  }

  named
}
