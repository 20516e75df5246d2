import random
import ./helpers { any_full_plan, any_timetable, desks_of, plan_of, row_of, seatings, usable_desks }
import ./roster { Agent, LooseRoster }
import ./sample
import ./shifts { Hours, Shift, Timetable, at_hour, day_length }

fn with_shift(plan: Plan, agent: Int, shift: Shift?) -> Plan {
  var roster = copy plan.roster
  roster.set_shift(agent, shift)
  plan.with_roster(roster)
}

fn without_desk(plan: Plan, desk: Int) -> Plan {
  var floor = copy plan.floor
  floor.remove_desk(desk)
  plan.with_floor(floor)
}

test "shifts share a desk only if they don't overlap" {
  expect desks_of(plan_of(row_of(1), [:day, :night])) == [1, 1]
  expect plan_of(row_of(1), [:day, :mid]) fails NoFreeDesk { agent: 2 }
}

test "removing a desk moves its users, and nobody else" {
  expect desks_of(without_desk(plan_of(row_of(4), [:day, :day, :day]), 1)) == [4, 2, 3]
  expect without_desk(plan_of(row_of(2), [:day, :day]), 1) fails NoFreeDesk { agent: 1 }
}

test "marking a desk moves its users on every shift, and putting it back moves nobody" {
  (plan, marked) = (sample.plan(), sample.plan().with_desk_out(15, true))
  expect moved(plan, marked.seats).map(id => (plan.roster.agents[id].name, marked.seats[id]))
    == [("Iñigo", 5), ("Bayani", 1)]
  expect marked.floor.desks == plan.floor.desks

  back = marked.with_desk_out(15, false)
  expect back.seats == marked.seats and back.floor == plan.floor
}

test "a mark makes room if it has to, and is refused if there's none" {
  expect desks_of(bridged(3, [(:day, 1), (:night, 2), (:mid, 3)]).with_desk_out(3, true))
    == [2, 2, 1]
  expect plan_of(row_of(2), [:day, :day]).with_desk_out(1, true) fails NoFreeDesk { agent: 1 }
}

test "a new agent passes over a desk that's out of service, even if it's the last" {
  plan = plan_of(row_of(3), [:day]).with_desk_out(2, true)
  var roster = copy plan.roster
  roster.add(Agent { name: "Ana", shift: :day })
  expect desks_of(plan.with_roster(roster)) == [1, 3]
  ben = roster.add(Agent { name: "Ben", shift: :day })
  expect plan.with_roster(roster) fails NoFreeDesk { agent: ben }
}

test "whoever changes shift is the one who gives up a shared desk" {
  shared = plan_of(row_of(3), [:night, :day]).with_agent_at(1, 2)
  expect desks_of(shared) == [2, 2]
  expect desks_of(with_shift(shared, 1, :mid)) == [1, 2]
}

test "longer hours move the shift that now overlaps" {
  shared = plan_of(row_of(3), [:night, :day]).with_agent_at(1, 2)
  var roster = copy shared.roster
  roster.timetable.night.end = at_hour(7)
  expect desks_of(shared.with_roster(roster)) == [1, 2]
}

test "a shift that could share a desk doesn't take the last empty one from a shift that can't" {
  plan = plan_of(row_of(3), [:mid, :day, :mid, :night])
  var roster = copy plan.roster
  roster.timetable.day.end = at_hour(13)
  moves = [(1, 1), (2, 1), (3, 3), (4, 3)].map(((agent, desk)) => Wish { agent, desk })
  shared = plan.with_roster(roster).with_moves(moves)

  // Mid now overlaps both of the others, and agents 2 and 3 lose their desks.
  roster.timetable.day.end = at_hour(14)
  roster.timetable.mid.end = at_hour(23)
  expect desks_of(shared.with_roster(roster)) == [1, 3, 2, 3]
}

test "when both who share a desk get new hours, it's kept by the one who has nowhere else to go" {
  plan = plan_of(row_of(2), [:night, :mid, :day])
  expect desks_of(plan) == [1, 2, 1]

  // Night now meets day, but can still share with mid.
  var roster = copy plan.roster
  roster.timetable.night.end = at_hour(7)
  roster.timetable.day.start = at_hour(5)
  expect desks_of(plan.with_roster(roster)) == [2, 2, 1]
}

test "two who never meet share a desk, to leave one for a new agent who meets both" {
  var plan = plan_of(row_of(2), [:day, :night]), roster = copy plan.roster
  roster.timetable.night.start = at_hour(21)
  plan = plan.with_roster(roster)
  expect desks_of(plan) == [1, 2]

  roster.add(Agent { name: "Cora", shift: :mid })
  plan = plan.with_roster(roster)
  expect desks_of(plan) is [1, 1, 2] | [2, 2, 1]
  dan = roster.add(Agent { name: "Dan", shift: :mid })
  expect plan.with_roster(roster) fails NoFreeDesk { agent: dan }
}

// Mid meets both of the other shifts, which never meet each other. A desk of 0 is for leave.
fn bridged(desks: Int, posts: [(Shift, Int)]) -> Plan {
  var roster = Roster(), wishes = List<Wish>()
  roster.timetable.night.start = at_hour(21)
  for i, (shift, desk) in posts {
    agent = roster.add(Agent { name: "{i}", shift: if desk == 0 { none } else { shift } })
    wishes.push(Wish { agent, desk })
  }

  Plan(plan_of(row_of(desks), []).floor, roster, wishes)
}

test "a desk is cleared for someone who's back from leave, changes shift or loses their desk" {
  expect desks_of(with_shift(bridged(2, [(:day, 1), (:night, 2), (:mid, 0)]), 3, :mid)) == [2, 2, 1]
  expect desks_of(without_desk(bridged(3, [(:day, 1), (:night, 2), (:mid, 3)]), 3)) == [2, 2, 1]

  // It's one move if agent 3 stays and the one they shared with leaves, and two any other way.
  shared = bridged(2, [(:day, 1), (:night, 2), (:day, 2)])
  expect desks_of(with_shift(shared, 3, :mid)) == [1, 1, 2]
}

test "where the displaced go doesn't depend on the roster's order, which a removal changes" {
  plan = bridged(4, [(:mid, 0), (:day, 1), (:day, 2), (:night, 3), (:night, 4), (:day, 0)])
  var roster = copy plan.roster
  roster.set_shift(1, :mid)
  roster.set_shift(6, :mid)
  agents = Map.of(roster.agents.keys().reversed(), id => (id, roster.agents[id]))
  reversed = Roster.from_stand_in(LooseRoster { timetable: roster.timetable, agents })
  expect plan.with_roster(reversed else panic("none")).seats == plan.with_roster(roster).seats
}

test "an agent on leave has no desk" {
  expect with_shift(plan_of(row_of(2), [:day, :day]), 1, none).seats.keys() == [2]
}

test "moving to a colleague's desk swaps the two" {
  expect desks_of(plan_of(row_of(4), [:day, :day, :mid]).with_agent_at(3, 2)) == [1, 3, 2]
}

// The number of one of the first four agents or desks.
type Number = Int where 1 <= it <= 4

type Change =
  | hire(Shift)
  | set_shift(Number, Shift?)
  | set_hours(Shift, Hours)
  | set_timetable(Timetable)
  | move(agent: Number, desk: Number)
  | remove_desk(Number)
  | mark(Number, is_out: Bool)

// The floor and the roster that a change asks for, and the plan that it gives unless it's refused.
fn outcome(plan: Plan, change: Change) -> (Floor, Roster, Plan?) {
  var floor = copy plan.floor, roster = copy plan.roster
  match change {
    :hire(shift) => roster.add(Agent { name: "New {roster.agents.size}", shift })
    :set_shift(agent, shift) => roster.set_shift(agent, shift)
    :set_hours(shift, hours) => roster.timetable.hours(shift) = hours
    :set_timetable(timetable) => roster.timetable = timetable
    :move(_, _) => {}
    :remove_desk(desk) => floor.remove_desk(desk)
    :mark(desk, is_out) => if floor.desks.has(desk) { floor.set_out_of_service(desk, is_out) }
  }

  next = some(match change {
    :move(agent, desk) if plan.seats.has(agent) => plan.with_agent_at(agent, desk)
    :remove_desk(_) => plan.with_floor(floor)
    :mark(desk, is_out) if floor.desks.has(desk) => plan.with_desk_out(desk, is_out)
    else => plan.with_roster(roster)
  }) catch _ {
    none
  }

  (floor, roster, next)
}

test "after any changes, everyone at work has a desk to themselves" (changes: List<Change>) {
  var plan = plan_of(row_of(4), [:day, :mid, :night, :night])
  for change in changes {
    plan = outcome(plan, change).2 else continue
    for time in 0..day_length {
      working = plan.roster.agents.keys().filter(id => plan.roster.is_working(id, time))
      sitting = usable_desks(plan.floor).filter_map(desk => plan.sitter_at(desk, time))
      expect sitting.sorted() == working.sorted()
    }

    // A change to something else leaves everyone where they are.
    expect plan.with_floor(plan.floor).seats == plan.seats
  }
}

test "a desk for each agent is always enough" (timetable: Timetable, shifts: [Shift; 5]) {
  plan = plan_of(row_of(5), shifts)
  var roster = copy plan.roster
  roster.timetable = timetable
  expect plan.with_roster(roster).seats.size == 5
}

fn moved(before: Plan, seats: Seats) -> List<Int> {
  before.seats.keys().filter(id => seats.has(id) and seats[id] != before.seats[id])
}

// The only ones to move are those whose desk has gone or is out of service, and those who have new
// hours and leave a shared desk to a colleague.
fn is_gentle(before: Plan, floor: Floor, roster: Roster, seats: Seats) -> Bool {
  moved(before, seats).all(id => {
    desk = before.seats[id]
    is_kept_by_a_colleague = before.users_of(desk).any(other => {
      seats.get(other) == desk and roster.time_together(id, other) > 0
    })

    has_new_hours = roster.hours_of(id) != before.roster.hours_of(id)
    not usable_desks(floor).has(desk) or (has_new_hours and is_kept_by_a_colleague)
  })
}

fn changes_to_try(edit dice: random.Rng) -> List<Change> {
  [
    :hire(Shift.all[dice.below(3)]),
    :set_shift(1 + dice.below(3), Shift.all.get(dice.below(4))),
    :set_timetable(any_timetable(edit dice)),
    :set_timetable(any_timetable(edit dice)),
    :remove_desk(1 + dice.below(3)),
    :mark(1 + dice.below(3), true),
    :mark(1 + dice.below(3), false),
  ]
}

test "a change is refused only if no seating exists, and moves as few as it can" (seed: u32) {
  set_time_limit(120s)
  var dice = random.new(seed)
  for _ in 0..20 {
    plan = any_full_plan(edit dice)
    for change in changes_to_try(edit dice) {
      (floor, roster, after) = outcome(plan, change)
      possible = seatings(roster, usable_desks(floor), Seats())
      expect (after is none) == possible.is_empty()
      seats = after?.seats else continue
      expect possible.has(seats)
      if possible.any(it => is_gentle(plan, floor, roster, it)) {
        expect is_gentle(plan, floor, roster, seats)
      } else {
        expect moved(plan, seats).size == possible.map(it => moved(plan, it).size).min()
      }
    }
  }
}

test "new hours move nobody but those who'd meet at their desk" (seed: u32) {
  var dice = random.new(seed)
  for _ in 0..50 {
    plan = any_full_plan(edit dice)
    (_, roster, some(next)) = outcome(plan, :set_timetable(any_timetable(edit dice))) else continue
    for id in moved(plan, next.seats) {
      users = plan.users_of(plan.seats[id])
      expect users.any(other => other != id and roster.time_together(id, other) > 0)
    }
  }
}

test "who moves doesn't depend on the order in which they came to their desks" (seed: u32) {
  var dice = random.new(seed)
  for _ in 0..20 {
    plan = any_full_plan(edit dice)
    same = Plan(plan.floor, plan.roster, plan.wishes().reversed())
    for change in changes_to_try(edit dice) {
      expect outcome(plan, change) == outcome(same, change)
    }
  }
}
