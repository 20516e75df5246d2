// The lemmas that say when someone is left standing, and why no other seating would do.
part of seating

proof fn every_desk_is_taken(
  kept: Seats,
  seats: Seats,
  roster: Roster,
  desks: Map<Int, Pose>,
  agent: Int,
) {
  require every desk, _ in desks { not is_free(seats, roster, agent, desk) }
  require every other, desk in kept { seats.get(other) == desk }
  require roster.shift_of(agent) is not none and not seats.has(agent)

  claim is_left_standing(kept, roster, desks, agent)
  claim colleagues(roster, agent).size >= desks.size

  pigeonhole(
    desks.keys(),
    desk => desk,
    colleagues(roster, agent).map(other => seats.get(other) else 0),
  )
}

// Agents who all meet each other need a desk each.
pub proof fn a_crowd_has_no_room(crowd: [Int], roster: Roster, desks: Map<Int, Pose>) {
  require crowd.all_distinct(id => id) and crowd.size > desks.size
  require every one in crowd {
    every other in crowd { roster.ever_meet(one, other) }
  }

  claim not has_room(roster, desks)

  prove every seats: Seats {
    if seats_everyone(seats, roster, desks) { false }
  } by {
    pigeonhole(crowd, id => seats.get(id) else 0, desks.keys())
  }
}

// Among three shifts, one that misses another meets just one, so its agents' colleagues all meet.
pub proof fn only_a_shift_that_meets_both_is_stuck(
  roster: Roster,
  desks: Map<Int, Pose>,
  agent: Int,
) {
  require roster.shift_of(agent) is not none and colleagues(roster, agent).size >= desks.size

  claim not has_room(roster, desks)
    or (needs_own_desk(roster, agent) and not all_shifts_meet(roster))

  if not needs_own_desk(roster, agent) or all_shifts_meet(roster) {
    a_crowd_has_no_room([agent] + colleagues(roster, agent), roster, desks)
  }
}

pub spec fn all_shifts_meet(roster: Roster) -> Bool {
  every one: Shift {
    every other: Shift { roster.timetable.overlap(one, other) }
  }
}

// Those who were seated after the wishes each need an empty desk, as this agent does.
proof fn no_other_order_would_do(
  kept: Seats,
  seats: Seats,
  roster: Roster,
  desks: Map<Int, Pose>,
  agent: Int,
) {
  require is_sound(seats, roster, desks)
  require every desk, _ in desks { not is_free(seats, roster, agent, desk) }
  require every other, desk in kept { seats.get(other) == desk }
  require roster.shift_of(agent) is not none and not seats.has(agent)
  require colleagues(roster, agent).size >= desks.size
  require every other, _ in seats {
    kept.has(other) or shifts_to_share_with(roster, other) <= shifts_to_share_with(roster, agent)
  }

  claim not has_room_around(kept, roster, desks)

  only_a_shift_that_meets_both_is_stuck(roster, desks, agent)
  if needs_own_desk(roster, agent) {
    prove every better: Seats {
      if seats_everyone(better, roster, desks) {
        any id, desk in kept { better.get(id) != desk }
      }
    } by {
      the_late_outnumber_their_desks(kept, seats, better, roster, desks, agent)
    }
  }
}

// What `needs_own_desk` has to mean. It's stated apart from that code, so that one checks the
// other.
spec fn meets_every_shift(roster: Roster, agent: Int) -> Bool {
  roster.shift_of(agent) is some(own)
    and every other: Shift { roster.timetable.overlap(own, other) }
}

// Someone who needs their own desk can't have one of those who were kept, and every other desk has
// gone to someone who was seated later.
proof fn the_late_outnumber_their_desks(
  kept: Seats,
  seats: Seats,
  better: Seats,
  roster: Roster,
  desks: Map<Int, Pose>,
  agent: Int,
) {
  require every desk, _ in desks { not is_free(seats, roster, agent, desk) }
  require every id, desk in kept { seats.get(id) == desk }
  require seats_everyone(better, roster, desks)
  require meets_every_shift(roster, agent) and not seats.has(agent)
  require every id, _ in seats { kept.has(id) or meets_every_shift(roster, id) }

  claim any id, desk in kept { better.get(id) != desk }

  if not (every id, desk in kept { better.get(id) == desk }) { return }
  late = seats.keys().filter(id => not kept.has(id))
  taken = late.map(id => seats.get(id))
  prove every id, desk in seats { kept.has(id) or taken.has(desk) }
  prove every one, desk in better {
    if one == agent or late.has(one) { taken.has(desk) }
  } by {
    prove meets_every_shift(roster, one) and not kept.has(one)
    prove every id, own in kept { own != desk or not roster.ever_meet(one, id) }
    prove not is_free(seats, roster, agent, desk)
  }

  prove every one in late { better.has(one) and taken.has(better.get(one)) }
  prove late.all_distinct(id => better.get(id))
  pigeonhole(late, id => better.get(id), taken)
  prove better.has(agent) and taken.has(better.get(agent))
}
