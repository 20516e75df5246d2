// Takes a sheet into a plan, as one change.
import ./plan { Plan }
import ./roster { Agent, LooseRoster, Roster, name_key, unused_id }
import ./seating { Seats }
import ./sheet { Entry, Sheet }
import ./sheet_seating { NoRoom }

// What becomes of the agents who aren't in the sheet.
pub table Missing | label: Str {
  stay            | "Stay as they are"
  leave           | "Go on leave"
  remove          | "Are removed"
}

// The whole sheet is in `next`, and it has nobody who's in neither the sheet nor the old roster.
pub spec fn is_merged(next: Roster, roster: Roster, sheet: Sheet, missing: Missing) -> Bool {
  next.timetable == roster.timetable
    and (every id, was in roster.agents { follows(next.agents.get(id), was, sheet, missing) })
    and (every key, _ in sheet {
      any _, agent in next.agents { name_key(agent.name) == key }
    })
    and every id, agent in next.agents { roster.agents.has(id) or is_new_from(agent, sheet) }
}

// A known agent keeps their spelling and facing, and whatever else their row doesn't give.
pub spec fn follows(now: Agent?, was: Agent, sheet: Sheet, missing: Missing) -> Bool {
  entry = sheet.get(name_key(was.name))
  agent = now else return entry is none and missing == :remove
  if agent.name != was.name or agent.swivel != was.swivel { return false }
  if entry is some(row) {
    agent.shift == row.shift and agent.voice == (row.voice else was.voice)
  } else {
    missing != :remove
      and agent.voice == was.voice
      and agent.shift == if missing == :leave { none } else { was.shift }
  }
}

pub spec fn is_new_from(agent: Agent, sheet: Sheet) -> Bool {
  sheet.get(name_key(agent.name)) is some(row)
    and agent == Agent { name: row.name, shift: row.shift, voice: row.voice else :normal }
}

pub spec fn has_named_desks(seats: Seats, roster: Roster, sheet: Sheet) -> Bool {
  every id, agent in roster.agents {
    if sheet.get(name_key(agent.name))?.desk is some(desk) { seats.get(id) == desk }
  }
}

pub fn merge(plan: Plan, sheet: Sheet, missing: Missing) -> Plan {
  require every key, entry in sheet { key == name_key(entry.name) }

  claim if succeeds {
    identical(result.floor, plan.floor)
      and is_merged(result.roster, plan.roster, sheet, missing)
      and has_named_desks(result.seats, result.roster, sheet)
  }

  // It's refused only if no seating of the merged roster has the named desks.
  claim if fails NoRoom { fits_without_named_desks } {
    any roster: Roster {
      is_merged(roster, plan.roster, sheet, missing)
        and fits_without_named_desks == seating.has_room(roster, plan.floor.desks_in_service())
        and not any seats: Seats {
          seating.seats_everyone(seats, roster, plan.floor.desks_in_service())
            and has_named_desks(seats, roster, sheet)
        }
    }
  }

  roster = merged_roster(plan.roster, sheet, missing)
  sheet_seating.seat_with_fewest_moves(plan, roster, named_desks(roster, sheet))
}

fn merged_roster(roster: Roster, sheet: Sheet, missing: Missing) -> Roster {
  require every key, entry in sheet { key == name_key(entry.name) }

  claim is_merged(result, roster, sheet, missing)

  // Removals come last, or someone new could be given the number of someone who's going.
  everyone = with_newcomers(roster, sheet)
  var kept = Map<Int, Agent>()
  for id, agent in everyone {
    invariant every it, _ in kept { everyone.has(it) and not _rest.has(it) }
    invariant every it, was in everyone {
      _rest.has(it) or follows(kept.get(it), was, sheet, missing)
    }

    kept[id] = updated(agent, sheet, missing) else continue
  }

  Roster.from_stand_in(LooseRoster { timetable: roster.timetable, agents: kept })
    else panic("each entry is under its own name's key, which isn't blank")
}

// The agents are put in roster order, so that two plans which are equal get the same seats.
fn with_newcomers(roster: Roster, sheet: Sheet) -> Map<Int, Agent> {
  require every key, entry in sheet { key == name_key(entry.name) }

  claim every id, agent in roster.agents { result.get(id) == agent }
  claim every key, _ in sheet {
    any _, agent in result { name_key(agent.name) == key }
  }

  claim every id, agent in result { roster.agents.has(id) or is_new_from(agent, sheet) }

  var agents = Map.of(roster.ids(), id => (id, roster.agents[id]))
  known = Set.of(roster.agents.values().map(agent => name_key(agent.name)))
  for key, entry in sheet {
    invariant every id, agent in roster.agents { agents.get(id) == agent }
    invariant every done, _ in sheet {
      _rest.has(done) or any _, agent in agents { name_key(agent.name) == done }
    }

    invariant every id, agent in agents { roster.agents.has(id) or is_new_from(agent, sheet) }

    if known.has(key) { continue }
    agents[unused_id(agents)] = Agent {
      name: entry.name,
      shift: entry.shift,
      voice: entry.voice else :normal,
    }
  }

  agents
}

fn updated(agent: Agent, sheet: Sheet, missing: Missing) -> Agent? {
  match (sheet.get(name_key(agent.name)), missing) {
    (some(entry), _) => Agent { ..agent, shift: entry.shift, voice: entry.voice else agent.voice }
    (none, :stay) => agent
    (none, :leave) => Agent { ..agent, shift: none }
    (none, :remove) => none
  }
}

fn named_desks(roster: Roster, sheet: Sheet) -> Seats {
  claim every id: Int {
    result.get(id)
      == if roster.agents.get(id) is some(agent) {
        sheet.get(name_key(agent.name))?.desk
      } else {
        none
      }
  }

  var named = Seats()
  for id, agent in roster.agents {
    named[id] = sheet.get(name_key(agent.name))?.desk else continue
  }

  named
}
