import ./adding
import ./advice
import ./helpers { plan_of, row_of, scattered }
import ./roster { Roster }
import ./sample

test "a plan reads back as it was" (seed: u32) {
  expect read_plan(json.encode(scattered(seed))) == scattered(seed)
}

test "the first version's plan opens with its desks in service, and is written with just that added" {
  text = [
    `{"floor":{"room":{"width":2000,"depth":1000},"desks":[[1,{"at":{"x":100,"y":200},`,
    `"facing":0}]],"partitions":[],"screens":[],"screens_owned":0,"limit":58},`,
    `"roster":{"timetable":{"day":{"start":12,"end":30},"mid":{"start":26,"end":44},`,
    `"night":{"start":44,"end":12}},`,
    `"agents":[[1,{"name":"Agent 1","shift":"day","voice":"normal","swivel":0}],`,
    `[2,{"name":"Agent 2","shift":"night","voice":"normal","swivel":0}]]},"seats":[[1,1],[2,1]]}`,
  ].join("")

  plan = plan_of(row_of(1), [:day, :night])
  expect json.decode<Plan>(text) == plan and plan.floor.is_in_service(1)
  expect json.encode(plan) == text.replace(`"limit":58`, `"limit":58,"out_of_service":[]`)
}

test "a mark reads back, unless someone has that desk or it isn't on the floor" {
  plan = sample.plan().with_desk_out(5, true)
  text = json.encode(plan)
  expect read_plan(text) == plan
  for desk in [2, 99] {
    expect read_plan(text.replace(`"out_of_service":[5]`, "\"out_of_service\":[{desk}]")) is none
  }
}

fn sample_with(bea: Str, carlo: Str, enzo: Str) -> Text {
  json.encode(sample.plan()).replace("Bea", bea).replace("Carlo", carlo).replace("Enzo", enzo)
}

test "bad names are numbered, past any number that's in use, and nothing else changes" {
  text = sample_with("paolo", "", "Paolo 2")
  expect json.try_decode<Plan>(text) is none
  expect read_plan(text) == json.decode<Plan>(sample_with("paolo 3", "Agent 1", "Paolo 2"))
}

test "a plan that breaks another rule too is still refused" {
  text = sample_with("Paolo", "Carlo", "Enzo").replace(`"seats":[[1,1],`, `"seats":[[1,2],`)
  expect read_plan(text) is none
}

test "a name is blamed just when mending the names would make a plan" (bea: Text, is_sound: Bool) {
  var text = json.encode(sample.plan()).replace(`"Bea"`, json.encode(bea))
  if not is_sound { text = text.replace(`"seats":[[1,1],`, `"seats":[[1,2],`) }
  is_refused = json.try_decode<Plan>(text) is none
  expect (bad_name_in(text) is not none) == (is_refused and is_sound)
}

// One agent at one desk, under whatever numbers a file gives them.
fn numbered(agent: Int, desk: Int) -> Plan {
  text = json.encode(plan_of(row_of(1), [:day]))
    .replace(`"desks":[[1,`, "\"desks\":[[{desk},")
    .replace(`"agents":[[1,`, "\"agents\":[[{agent},")
    .replace(`"seats":[[1,1]]`, "\"seats\":[[{agent},{desk}]]")
  json.decode<Plan>(text)
}

test "an agent can be added to a file that has used the last number" {
  var roster = copy numbered(Int.max_value(), 1).roster
  roster.add(Agent { name: "Bea", shift: :day })
  expect roster.crew(:day).size == 2
}

test "a plan can be built on and advised, however its file numbers things" (agent: Int, desk: Int) {
  plan = numbered(agent, desk)
  var floor = copy plan.floor, roster = copy plan.roster
  for _ in 0..2 { _ = adding.desk(edit floor, :desk(desk)) }
  roster.add(Agent { name: "Bea", shift: :day })
  next = plan.with_floor(floor).with_roster(roster)
  expect next.seats.size == 2 and next.seats[agent] == desk and next.floor.desks.size == 3
  expect advice.advise(next, :day).base == next
}
