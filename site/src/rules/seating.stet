// Gives every agent on a shift a desk. Agents who never meet may share one. Here, `desks` has just
// those that are in service.
//
// This moves nobody to make room. edit_seating does that for an edit, and sheet_seating for a
// sheet.
import ./geometry { Pose }
import ./roster { Roster }
import ./shifts { Shift }

part proofs/seating

// Each agent's desk number, by the agent's id.
pub type Seats = Map<Int, Int>

pub data Wish { agent: Int, desk: Int }
pub data NoFreeDesk { agent: Int }

// Each agent asks for the desk that they have in `seats`.
pub fn wishes_for(seats: Seats) -> List<Wish> {
  claim every wish in result { seats.get(wish.agent) == wish.desk }
  claim every agent, desk in seats { result.has(Wish { agent, desk }) }

  seats.map((agent, desk) => Wish { agent, desk })
}

// Only agents on a shift have desks, those desks exist, and no two agents need one at once.
pub fn is_sound(seats: Seats, roster: Roster, desks: Map<Int, Pose>) -> Bool {
  seats.all((agent, desk) => roster.shift_of(agent) is not none and desks.has(desk))
    and seats.all((agent, desk) => is_free(seats, roster, agent, desk))
}

// Whether an agent could have a desk for their whole shift.
pub fn is_free(seats: Seats, roster: Roster, agent: Int, desk: Int) -> Bool {
  seats.all((other, taken) => other == agent or taken != desk or not roster.ever_meet(agent, other))
}

// Every agent on a shift has a desk, which nobody else needs while they do.
pub spec fn seats_everyone(seats: Seats, roster: Roster, desks: Map<Int, Pose>) -> Bool {
  is_sound(seats, roster, desks)
    and every id, agent in roster.agents { agent.shift is none or seats.has(id) }
}

pub spec fn has_room(roster: Roster, desks: Map<Int, Pose>) -> Bool {
  any seats: Seats { seats_everyone(seats, roster, desks) }
}

// Everyone who's standing could sit down, while those in `kept` stay where they are.
pub spec fn has_room_around(kept: Seats, roster: Roster, desks: Map<Int, Pose>) -> Bool {
  any seats: Seats {
    seats_everyone(seats, roster, desks) and every id, desk in kept { seats.get(id) == desk }
  }
}

// The others whom an agent is ever at work with.
pub spec fn colleagues(roster: Roster, agent: Int) -> [Int] {
  roster.agents.keys().filter(other => other != agent and roster.ever_meet(agent, other))
}

// A wish was granted, or else an earlier one seated that agent or gave that desk to a colleague.
pub spec fn is_answered(seats: Seats, roster: Roster, wishes: [Wish], index: Int) -> Bool {
  wish = wishes.get(index) else return true
  any i, first in wishes {
    i <= index
      and seats.get(first.agent) == first.desk
      and (first.agent == wish.agent
        or (first.desk == wish.desk and roster.ever_meet(wish.agent, first.agent)))
  }
}

// A wish needs no answer if its agent is on leave, or its desk has gone.
pub spec fn answers_all(
  seats: Seats,
  roster: Roster,
  desks: Map<Int, Pose>,
  wishes: [Wish],
) -> Bool {
  every i, wish in wishes {
    roster.shift_of(wish.agent) is none
      or not desks.has(wish.desk)
      or is_answered(seats, roster, wishes, i)
  }
}

// Answering the wishes leaves this agent standing, and no way to seat all who are.
pub spec fn may_refuse(roster: Roster, desks: Map<Int, Pose>, wishes: [Wish], agent: Int) -> Bool {
  any kept: Seats {
    is_sound(kept, roster, desks)
      and answers_all(kept, roster, desks, wishes)
      and (every id, desk in kept { wishes.has(Wish { agent: id, desk }) })
      and is_left_standing(kept, roster, desks, agent)
      and not has_room_around(kept, roster, desks)
  }
}

// An agent on a shift wasn't given a desk, and either none is free or a colleague needs one too.
pub spec fn is_left_standing(
  seats: Seats,
  roster: Roster,
  desks: Map<Int, Pose>,
  agent: Int,
) -> Bool {
  has_rival = any other, _ in roster.agents {
    other != agent and not seats.has(other) and roster.ever_meet(agent, other)
  }

  roster.shift_of(agent) is not none
    and not seats.has(agent)
    and (has_rival or every desk, _ in desks { not is_free(seats, roster, agent, desk) })
}

// Grants the wishes in order, as far as it can, and then finds a desk for anyone who's left.
pub fn seat_by_wishes(roster: Roster, desks: Map<Int, Pose>, wishes: [Wish]) -> Seats {
  claim if succeeds { is_sound(result, roster, desks) }
  claim if succeeds {
    every id, agent in roster.agents { agent.shift is none or result.has(id) }
  }

  // No wish is passed over, whether or not that leaves a desk for everyone.
  claim if succeeds { answers_all(result, roster, desks, wishes) }
  claim if fails NoFreeDesk { agent } { may_refuse(roster, desks, wishes, agent) }

  // It's never refused to someone who meets fewer colleagues than there are desks.
  claim if fails NoFreeDesk { agent } { colleagues(roster, agent).size >= desks.size }

  var seats = granted(roster, desks, wishes)
  spec kept = seats
  queue = hardest_to_seat_first(roster)
  for at, id in queue {
    invariant is_sound(seats, roster, desks)
    invariant every other, desk in kept { seats.get(other) == desk }
    invariant every other, _ in seats {
      kept.has(other) or any i in 0..at { queue[i] == other }
    }

    if seats.has(id) { continue }
    free = desks.keys().filter(desk => is_free(seats, roster, id, desk))
    proof if free.is_empty() {
      every_desk_is_taken(kept, seats, roster, desks, id)
      no_other_order_would_do(kept, seats, roster, desks, id)
    }

    seats[id] = free.min() else fail NoFreeDesk { agent: id }
  }

  seats
}

fn granted(roster: Roster, desks: Map<Int, Pose>, wishes: [Wish]) -> Seats {
  claim is_sound(result, roster, desks) and answers_all(result, roster, desks, wishes)
  claim every agent, desk in result { wishes.has(Wish { agent, desk }) }

  var seats = Seats()
  for at, wish in wishes {
    invariant is_sound(seats, roster, desks)
    invariant every agent, desk in seats {
      any i in 0..at { wishes[i] == Wish { agent, desk } }
    }

    invariant every i in 0..at {
      roster.shift_of(wishes[i].agent) is none
        or not desks.has(wishes[i].desk)
        or is_answered(seats, roster, wishes, i)
    }

    is_waiting = roster.shift_of(wish.agent) is not none and not seats.has(wish.agent)
    if is_waiting and desks.has(wish.desk) and is_free(seats, roster, wish.agent, wish.desk) {
      seats[wish.agent] = wish.desk
    }
  }

  seats
}

// How many shifts an agent could share a desk with. Whoever has the fewest chooses first.
pub fn shifts_to_share_with(roster: Roster, agent: Int) -> Int {
  claim if roster.shift_of(agent) is some(own) {
    (result <= 0) == every other: Shift { roster.timetable.overlap(own, other) }
  }

  own = roster.shift_of(agent) else return 0
  Shift.all.count(other => not roster.timetable.overlap(own, other))
}

// An agent whose shift meets every other can't share a desk with anyone.
pub fn needs_own_desk(roster: Roster, agent: Int) -> Bool {
  claim result == meets_every_shift(roster, agent)

  roster.shift_of(agent) is not none and shifts_to_share_with(roster, agent) == 0
}

fn hardest_to_seat_first(roster: Roster) -> List<Int> {
  claim every id: Int { result.has(id) == (roster.shift_of(id) is not none) }
  claim every later in 0..result.size {
    every earlier in 0..later {
      shifts_to_share_with(roster, result[earlier]) <= shifts_to_share_with(roster, result[later])
    }
  }

  on_a_shift = roster.agents.keys().filter(id => roster.shift_of(id) is not none)
  on_a_shift.sorted_by(id => shifts_to_share_with(roster, id))
}
