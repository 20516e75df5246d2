import random
import ./helpers { any_full_plan, desks_of, plan_of, row_of, seatings, usable_desks }
import ./roster { Agent }
import ./shifts { Shift, at_hour }

test "two on full shifts can trade, though neither change would fit alone" {
  plan = plan_of(row_of(2), [:day, :day, :night, :night]).with_agent_at(3, 2)
  expect desks_of(plan) == [1, 2, 2, 1]
  var roster = copy plan.roster
  roster.set_shift(1, :night)
  roster.set_shift(3, :day)
  expect desks_of(seat_with_fewest_moves(plan, roster, Seats())) == [2, 2, 1, 1]
}

test "named desks can stand in the way of a roster that would fit without them" {
  plan = plan_of(row_of(2), [:day, :night])
  var roster = copy plan.roster
  roster.timetable.night.start = at_hour(21)
  roster.add(Agent { name: "Cora", shift: :mid })
  expect seat_with_fewest_moves(plan, roster, plan.seats) fails NoRoom {
    fits_without_named_desks: true,
  }

  expect desks_of(seat_with_fewest_moves(plan, roster, Map.of_pairs([(1, 1)]))) == [1, 1, 2]

  roster.add(Agent { name: "Dan", shift: :mid })
  expect seat_with_fewest_moves(plan, roster, plan.seats) fails NoRoom {
    fits_without_named_desks: false,
  }
}

test "a sheet moves the fewest, where an edit spares whoever's hours are the same" {
  var roster = copy plan_of(row_of(3), [:day, :mid, :night]).roster
  roster.timetable.day.end = at_hour(13)
  plan = Plan(plan_of(row_of(3), []).floor, roster, [])
  expect desks_of(plan) == [1, 1, 1]

  roster.timetable.day.end = at_hour(14)
  roster.timetable.night.start = at_hour(21)
  expect desks_of(plan.with_roster(roster)) == [2, 1, 2]
  expect desks_of(seat_with_fewest_moves(plan, roster, Seats())) == [1, 2, 1]
}

// Some agents change shift, go on leave or go altogether, and some are new.
fn any_roster(plan: Plan, edit dice: random.Rng) -> Roster {
  var roster = copy plan.roster
  for i in 0..dice.below(3) {
    roster.add(Agent { name: "New {i}", shift: Shift.all[dice.below(3)] })
  }

  for id in plan.roster.agents.keys() {
    match dice.below(8) {
      0 => roster.remove(id)
      1..=3 => roster.set_shift(id, Shift.all.get(dice.below(4)))
      else => {}
    }
  }

  roster
}

fn any_named_desks(roster: Roster, desks: Int, edit dice: random.Rng) -> Seats {
  var named = Seats()
  for id, agent in roster.agents {
    if agent.shift is not none and dice.below(5) == 0 { named[id] = 1 + dice.below(desks) }
  }

  named
}

// How many move without being sent, and how many of those have the shift that they had.
fn upheaval(plan: Plan, roster: Roster, named: Seats, seats: Seats) -> (Int, Int) {
  moved = plan.seats.keys().filter(id => {
    not named.has(id) and seats.has(id) and seats[id] != plan.seats[id]
  })

  (moved.size, moved.count(id => roster.shift_of(id) == plan.roster.shift_of(id)))
}

test "it's refused only if no seating has the named desks, and moves as few as any" (seed: u32) {
  set_time_limit(120s)
  var dice = random.new(seed)
  for _ in 0..30 {
    plan = any_full_plan(edit dice)
    roster = any_roster(plan, edit dice)
    named = any_named_desks(roster, plan.floor.desks.size, edit dice)
    all = seatings(roster, usable_desks(plan.floor), Seats())
    possible = all.filter(seats => named.all((id, desk) => seats[id] == desk))
    next = seat_with_fewest_moves(plan, roster, named) catch refusal {
      expect possible.is_empty() and refusal.fits_without_named_desks == not all.is_empty()
      continue
    }

    expect possible.has(next.seats)
    expect upheaval(plan, roster, named, next.seats)
      == possible.map(seats => upheaval(plan, roster, named, seats)).min()
  }
}
