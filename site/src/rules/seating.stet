// Gives every agent on a shift a desk. Agents who never meet may share one.
import ./geometry { Pose }
import ./roster { Roster }
import ./shifts { Shift }

// Each agent's desk number, by the agent's id.
pub type Seats = Map<Int, Int>

pub data Wish { agent: Int, desk: Int }
pub data NoFreeDesk { agent: Int }

// Only agents on a shift have desks, those desks exist, and no two agents need one at once.
pub fn is_sound(seats: Seats, roster: Roster, desks: Map<Int, Pose>) -> Bool {
  seats.all((agent, desk) => roster.shift_of(agent) is not none and desks.has(desk))
    and seats.all((agent, desk) => is_free(seats, roster, agent, desk))
}

// Whether an agent could have a desk for their whole shift.
pub fn is_free(seats: Seats, roster: Roster, agent: Int, desk: Int) -> Bool {
  seats.all((other, taken) => other == agent or taken != desk or not roster.ever_meet(agent, other))
}

// Grants the wishes in order, as far as it can, and then finds a desk for anyone who's left.
pub fn arrange(roster: Roster, desks: Map<Int, Pose>, wishes: [Wish]) -> Seats {
  claim if succeeds { is_sound(result, roster, desks) }
  claim if succeeds {
    every id, agent in roster.agents { agent.shift is none or result.has(id) }
  }

  var seats = granted(roster, desks, wishes)
  for id in hardest_to_seat_first(roster) {
    if seats.has(id) { continue }
    free = desks.keys().filter(desk => is_free(seats, roster, id, desk))
    seats[id] = free.min() else fail NoFreeDesk { agent: id }
  }

  seats
}

fn granted(roster: Roster, desks: Map<Int, Pose>, wishes: [Wish]) -> Seats {
  var seats = Seats()
  for wish in wishes {
    is_waiting = roster.shift_of(wish.agent) is not none and not seats.has(wish.agent)
    if is_waiting and desks.has(wish.desk) and is_free(seats, roster, wish.agent, wish.desk) {
      seats[wish.agent] = wish.desk
    }
  }

  seats
}

// A shift that overlaps more of the others has fewer desks to share, so it chooses before them.
fn hardest_to_seat_first(roster: Roster) -> List<Int> {
  claim every id: Int { result.has(id) == (roster.shift_of(id) is not none) }

  on_a_shift = roster.agents.keys().filter(id => roster.shift_of(id) is not none)
  on_a_shift.sorted_by(id => {
    Shift.all.count(
      other => roster.shift_of(id) is some(own) and not roster.timetable.overlap(own, other)
    )
  })
}
