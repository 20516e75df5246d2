import random
import ./helpers { any_full_plan, crews, desks_of, large_floor, plan_of, row_of, scattered }
import ./sample
import ./sheet as sheets
import ./sheet_export
import ./shifts { Shift, at_hour, shift_label }

fn pasted(plan: Plan, rows: [Str], missing: Missing = :stay) -> Plan {
  :entries(entries) = sheets.read(rows.join("\n"), plan).contents else panic("it has mistakes")
  merge(plan, entries, missing)
}

fn in_order(plan: Plan) -> List<Agent> { plan.roster.ids().map(id => plan.roster.agents[id]) }

test "a known agent keeps their spelling, voice and desk, and someone new goes last" {
  plan = sample.plan()
  next = pasted(plan, ["Emp no\tSHIFT\tName", "101\tnight\tPAOLO", "102\tMid\tCruz, Ana"])
  expect in_order(next)[1] == Agent { name: "Paolo", shift: :night, voice: :loud }
  expect in_order(next)[28..] == [Agent { name: "Cruz, Ana", shift: :mid, voice: :normal }]
  expect desks_of(next)[..28] == desks_of(plan)
  expect desks_of(next)[28] is 2 | 5 | 10 | 14 | 16 | 21 | 23 | 26

  saved = sheet_export.write(next)
  expect saved.lines()[29].starts_with(`"Cruz, Ana",Mid,Normal,`)
  expect pasted(next, [saved]) == next
}

test "a known agent keeps their facing and place, and new ones follow in the sheet's order" {
  plan = plan_of(row_of(4), [:day, :day])
  var roster = copy plan.roster
  roster.set_swivel(1, 30)
  rows = [
    "Name,Shift,Voice", "Zed,Mid,Soft", "agent  2,Day,", "Abe,On leave,", "AGENT 1,Night,Loud",
  ]
  expect in_order(pasted(plan.with_roster(roster), rows)) == [
    Agent { name: "Agent 1", shift: :night, voice: :loud, swivel: 30 },
    Agent { name: "Agent 2", shift: :day },
    Agent { name: "Zed", shift: :mid, voice: :soft },
    Agent { name: "Abe", shift: none },
  ]
}

test "agents who are missing from the sheet stay, go on leave or are removed" {
  plan = plan_of(row_of(3), [:day, :mid])
  rows = ["Name,Shift", "Agent 1,Day"]
  expect pasted(plan, rows, missing: :stay) == plan
  expect in_order(pasted(plan, rows, missing: :leave)).map(it => it.shift) == [some(:day), none]
  expect in_order(pasted(plan, rows, missing: :remove)).map(it => it.name) == ["Agent 1"]
}

test "someone new isn't taken for the agent whom the same sheet removes" {
  plan = plan_of(row_of(2), [:day, :day])
  next = pasted(plan, ["Name,Shift", "Agent 1,Day", "Ana,Day"], missing: :remove)
  expect next.roster.agents.keys() == [1, 3]
}

test "two on full shifts trade shifts and desks, and the others stay" {
  plan = pasted(plan_of(row_of(2), []), [
    "Name,Shift,Desk", "Ana,Day,1", "Ben,Day,2", "Cora,Night,2", "Dan,Night,1",
  ])

  expect desks_of(pasted(plan, ["Name,Shift", "Ana,Night", "Cora,Day"])) == [2, 2, 1, 1]
}

test "a sheet that fits only without its named desks says so, and fits once one is emptied" {
  empty = plan_of(row_of(2), [])
  var roster = copy empty.roster
  roster.timetable.night.start = at_hour(21)
  plan = pasted(empty.with_roster(roster), ["Name,Shift,Desk", "Ana,Day,1", "Ben,Night,2"])
  expect pasted(plan, ["Name,Shift,Desk", "Ana,Day,1", "Ben,Night,2", "Cora,Mid,"]) fails NoRoom {
    fits_without_named_desks: true,
  }

  expect desks_of(pasted(plan, ["Name,Shift,Desk", "Ana,Day,1", "Ben,Night,", "Cora,Mid,"]))
    == [1, 1, 2]
}

test "two hundred agents fill 96 desks, and one more on Mid doesn't fit" {
  next = pasted(large_floor(), [crews([50, 46, 96, 8])])
  expect (next.roster.agents.size, next.seats.size) == (200, 192)
  expect pasted(next, [sheet_export.write(next)]) == next
  expect pasted(each(large_floor(), next), [crews([50, 47, 96, 8])]) fails NoRoom {
    fits_without_named_desks: false,
  }
}

test "the same plan and sheet give the same seats, whatever order the plan is kept in" (seed: u32) {
  var dice = random.new(seed)
  for _ in 0..20 {
    plan = any_full_plan(edit dice)
    agents = Map.of(plan.roster.agents.keys().reversed(), id => (id, plan.roster.agents[id]))
    roster = Roster.from_stand_in(LooseRoster { timetable: plan.roster.timetable, agents })
    same = Plan(plan.floor, roster else panic("none"), seating.wishes_for(plan.seats).reversed())
    rows = ["0", "1", "2", "New"].map(it => "{it},{shift_label(Shift.all.get(dice.below(4)))}")
    text = "Name,Shift\n{rows.join("\n")}"
    next = pasted(plan, [text]) catch _ { continue }
    expect pasted(same, [text]) == next
  }
}

// The pieces that CSV, a spreadsheet or the rule for names treats in some special way.
const awkward: List<Text> = [
  ",", ";", "\t", "\n", "\r", "\"", "'", "=", "+", "-", "@", " ", "\u{a0}", "\u{feff}", "\u{200b}",
  "\u{0}", "\u{303}", "\\", "0", "7", "E", "ñ", "true", "Name", "On leave",
]

fn expect_round_trip(plan: Plan, names: [Text]) {
  var roster = copy plan.roster
  for i, name in names {
    _ = roster.rename(i % 10 + 1, name) catch _ { continue }
  }

  renamed = plan.with_roster(roster)
  for missing in Missing.all {
    expect pasted(renamed, [sheet_export.write(renamed)], missing: missing) == renamed
  }
}

test "bringing back a saved roster changes nothing, whatever the names" (
  seed: u32,
  names: List<Text>,
) {
  set_time_limit(120s)
  expect_round_trip(scattered(seed), names)
  var dice = random.new(seed)
  for _ in 0..10 {
    made = List.filled_by(10, _ => {
      List.filled_by(1 + dice.below(5), _ => awkward[dice.below(awkward.size)]).join("")
    })

    expect_round_trip(scattered(seed), made)
  }
}
