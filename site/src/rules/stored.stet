// Reads the plan that a browser has kept. An earlier version opened files whose names were blank or
// used twice, and kept those too. Such names are numbered, so that the plan isn't lost.
import json { Json }
import ./floor { Floor }
import ./plan { Plan }
import ./roster { Agent, LooseRoster, name_key }
import ./seating { Seats }

data LoosePlan { floor: Floor, roster: LooseRoster, seats: Seats }
LoosePlan is Json

pub fn read_plan(text: Str) -> Plan? {
  if json.try_decode<Plan>(text) is some(plan) { return plan }
  var loose = try json.try_decode<LoosePlan>(text)
  number_bad_names(edit loose.roster.agents)
  json.try_decode<Plan>(json.encode(loose))
}

// The first name that's blank or repeated, if only such names keep this from being a plan.
pub fn bad_name_in(text: Str) -> Text? {
  mended = try read_plan(text)
  loose = try json.try_decode<LoosePlan>(text)
  for id, agent in loose.roster.agents {
    if agent.name != mended.roster.agents[id].name { return agent.name }
  }

  none
}

fn number_bad_names(edit agents: Map<Int, Agent>) {
  var in_use = Set.of(agents.values().map(agent => name_key(agent.name))), seen = Set<Text>()
  for id in agents.keys() {
    key = name_key(agents[id].name)
    if key != "" and seen.add(key) { continue }
    stem: Text = if key == "" { "Agent" } else { agents[id].name }
    var number = if key == "" { 1 } else { 2 }
    while not in_use.add(name_key("{stem} {number}")) { number += 1 }
    agents[id].name = "{stem} {number}"
  }
}
