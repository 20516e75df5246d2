import random
import ./helpers { plan_of, row_of }
import ./roster { Agent }
import ./shifts { Hours, Shift, Timetable }

// Whether everyone who's still standing can sit down without moving the rest, by trying every way.
fn can_seat_the_rest(seats: Seats, roster: Roster, desks: [Int]) -> Bool {
  agent = roster.agents.keys().first_where(id => not seats.has(id)) else return true
  for desk in desks {
    if seats.any((other, taken) => taken == desk and roster.time_together(agent, other) > 0) {
      continue
    }

    var more = copy seats
    more[agent] = desk
    if can_seat_the_rest(more, roster, desks) { return true }
  }

  false
}

test "a seating is refused only if there's no way to seat those whose wishes failed" (seed: u32) {
  var dice = random.new(seed)
  desks = plan_of(row_of(4), []).floor.desks
  for _ in 0..50 {
    // Each shift may run into the next, which gives every way for three shifts to overlap.
    var roster = Roster(timetable: Timetable {
      day: Hours { start: 12, end: 28 + dice.below(2) },
      mid: Hours { start: 28, end: 44 + dice.below(2) },
      night: Hours { start: 44, end: 12 + dice.below(2) },
    })

    for i in 0..3 + dice.below(5) {
      roster.add(Agent { name: "{i}", shift: Shift.all[dice.below(3)] })
    }

    wishes = roster.agents.keys().map(agent => Wish { agent, desk: dice.below(6) })
    seats = some(seat_by_wishes(roster, desks, wishes)) catch _ { none }
    expect (seats is not none)
      == can_seat_the_rest(granted(roster, desks, wishes), roster, desks.keys())
  }
}
