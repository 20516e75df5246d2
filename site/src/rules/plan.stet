// A whole plan: the floor, the roster, and who sits where.
import json { Json }
import ./edit_seating
import ./floor { Floor }
import ./roster { Roster }
import ./seating { NoFreeDesk, Seats, Wish }
import ./shifts { Time }

part proofs/plan

pub type Plan { pub readonly floor: Floor, pub readonly roster: Roster, pub readonly seats: Seats }
  // Every agent on a shift has exactly one desk, since `seats` holds one for each of its keys.
  claim every id, agent in @roster.agents { @seats.has(id) == (agent.shift is not none) }
  claim every id, desk in @seats { @roster.agents.has(id) and @floor.desks.has(desk) }
  // Nobody ever sits at a desk that's out of service.
  claim every _, desk in @seats { not @floor.out_of_service.has(desk) }
  // Nobody ever arrives to find someone else at their desk.
  // allow(slow-guard): One room holds some hundreds of agents at the most.
  claim every one, desk in @seats {
    every other, other_desk in @seats {
      one == other or desk != other_desk or not @roster.ever_meet(one, other)
    }
  }

pub Plan is Json

// Grants the wishes in order, and fails if that leaves someone standing.
pub fn Plan.new(take floor: Floor, take roster: Roster, wishes: [Wish]) -> Plan {
  claim if succeeds {
    identical(result.floor, floor) and identical(result.roster, roster)
  }

  claim if succeeds {
    seating.answers_all(result.seats, roster, floor.desks_in_service(), wishes)
  }

  claim if fails NoFreeDesk { agent } {
    seating.may_refuse(roster, floor.desks_in_service(), wishes, agent)
      and seating.colleagues(roster, agent).size >= floor.desks_in_service().size
  }

  seats = seating.seat_by_wishes(roster, floor.desks_in_service(), wishes)
  Plan { floor, roster, seats }
}

// Everyone would like to stay where they are.
fn Plan.wishes(self) -> List<Wish> {
  claim every wish in result { @seats.get(wish.agent) == wish.desk }
  claim every agent, desk in @seats { result.has(Wish { agent, desk }) }

  seating.wishes_for(@seats)
}

// An agent's desk isn't in service on a new floor, and either no other is free for them, or a
// colleague has lost theirs too.
pub spec fn Plan.floor_strands(self, floor: Floor, agent: Int) -> Bool {
  has_rival = any other, desk in @seats {
    other != agent and @roster.ever_meet(agent, other) and not floor.is_in_service(desk)
  }

  is_full = every desk, _ in floor.desks_in_service() {
    not seating.is_free(@seats, @roster, agent, desk)
  }

  @seats.get(agent) is some(lost) and not floor.is_in_service(lost) and (is_full or has_rival)
}

// Everyone whose desk is still in service on a new floor has kept it.
pub spec fn Plan.keeps_desks_on(self, floor: Floor, seats: Seats) -> Bool {
  every id, desk in @seats { not floor.is_in_service(desk) or seats.get(id) == desk }
}

// Anyone whose desk has gone, or is out of service, is given another. If none is free, others move
// to make room.
pub fn Plan.with_floor(self, take floor: Floor) -> Plan {
  claim if succeeds {
    identical(result.floor, floor) and identical(result.roster, @roster)
  }

  // Nobody else moves, unless someone is stranded and there's no other way to seat everyone.
  claim if succeeds and not @keeps_desks_on(floor, result.seats) {
    (any agent: Int { @floor_strands(floor, agent) }) and not any seats: Seats {
      seating.seats_everyone(seats, @roster, floor.desks_in_service())
        and @keeps_desks_on(floor, seats)
    }
  }

  claim if fails NoFreeDesk { agent } { @floor_strands(floor, agent) }
  claim if fails { not seating.has_room(@roster, floor.desks_in_service()) }

  wishes = @wishes()
  proof a_refused_floor_lacks_a_desk(self, floor, wishes)
  seats = edit_seating.seat_or_make_room(@roster, floor.desks_in_service(), wishes)
  Plan { floor, roster: @roster, seats }
}

// Marks a desk as out of service, or puts it back.
pub fn Plan.with_desk_out(self, desk: Int, is_out: Bool) -> Plan {
  require @floor.desks.has(desk)

  // That desk's mark changes, and nothing else about the floor or the roster does.
  claim if succeeds {
    every number: Int {
      result.floor.out_of_service.has(number)
        == if number == desk { is_out } else { @floor.out_of_service.has(number) }
    }
  }

  claim if succeeds {
    result.floor.has_all_but_marks_of(@floor) and identical(result.roster, @roster)
  }

  // Marking a desk that nobody has, or putting any back, is never refused and moves nobody.
  claim if not is_out or every _, own in @seats { own != desk } {
    succeeds and every id: Int { result.seats.get(id) == @seats.get(id) }
  }

  var floor = copy @floor
  floor.set_out_of_service(desk, is_out)
  @with_floor(floor)
}

pub spec fn Plan.has_new_hours(self, roster: Roster, agent: Int) -> Bool {
  roster.hours_of(agent) != @roster.hours_of(agent)
}

// Someone who's still on a shift keeps their desk, unless their own hours have changed, and a
// colleague who shared that desk has kept it.
pub spec fn Plan.stays_or_gives_way(self, roster: Roster, seats: Seats, agent: Int) -> Bool {
  desk = @seats.get(agent) else return true
  if roster.shift_of(agent) is none or seats.get(agent) == desk { return true }
  @has_new_hours(roster, agent) and any other, shared in @seats {
    shared == desk and seats.get(other) == desk and roster.ever_meet(agent, other)
  }
}

// An agent has new hours, and either has no desk or would meet someone at the one that they have.
pub spec fn Plan.would_need_a_desk(self, roster: Roster, agent: Int) -> Bool {
  roster.shift_of(agent) is not none
    and @has_new_hours(roster, agent)
    and if @seats.get(agent) is some(desk) { not seating.is_free(@seats, roster, agent, desk) }
}

// An agent would need a desk, and either none is free for them, or a colleague would need one too.
pub spec fn Plan.roster_strands(self, roster: Roster, agent: Int) -> Bool {
  has_rival = any other, _ in roster.agents {
    other != agent and roster.ever_meet(agent, other) and @would_need_a_desk(roster, other)
  }

  is_full = every desk, _ in @floor.desks_in_service() {
    not seating.is_free(@seats, roster, agent, desk)
  }

  @would_need_a_desk(roster, agent) and (is_full or has_rival)
}

// Everyone else who's still on a shift has kept their desk.
pub spec fn Plan.spares_all_but(self, agent: Int, roster: Roster, seats: Seats) -> Bool {
  every id, desk in @seats {
    id == agent or roster.shift_of(id) is none or seats.get(id) == desk
  }
}

// Nobody else would need a desk, and everyone could be seated without moving anyone else.
pub spec fn Plan.could_spare_all_but(self, agent: Int, roster: Roster) -> Bool {
  (every id: Int { id == agent or not @would_need_a_desk(roster, id) }) and any seats: Seats {
    seating.seats_everyone(seats, roster, @floor.desks_in_service())
      and @spares_all_but(agent, roster, seats)
  }
}

// If new hours make two agents need one desk, the one whose hours didn't change keeps it. If
// both did, it's the one who's harder to seat, and then the one who's earlier on the roster. If
// that leaves someone standing, as few as possible move, whichever shift they're on.
pub fn Plan.with_roster(self, take roster: Roster) -> Plan {
  claim if succeeds {
    identical(result.floor, @floor) and identical(result.roster, roster)
  }

  claim if succeeds {
    (every id, _ in @seats { @stays_or_gives_way(roster, result.seats, id) })
      or any agent: Int { @roster_strands(roster, agent) }
  }

  // Nobody is moved needlessly for the sake of one agent.
  claim if succeeds {
    every agent: Int {
      if @could_spare_all_but(agent, roster) { @spares_all_but(agent, roster, result.seats) }
    }
  }

  claim if fails NoFreeDesk { agent } { @roster_strands(roster, agent) }
  claim if fails { not seating.has_room(roster, @floor.desks_in_service()) }

  // However many need desks at once, there's one for anyone who has fewer colleagues than desks.
  claim if fails NoFreeDesk { agent } {
    seating.colleagues(roster, agent).size >= @floor.desks_in_service().size
  }

  wishes = @wishes().sorted_by(wish => {
    is_changed = roster.hours_of(wish.agent) != @roster.hours_of(wish.agent)
    (is_changed, seating.shifts_to_share_with(roster, wish.agent), wish.agent)
  })

  proof a_new_roster_keeps_what_it_can(self, roster, wishes)
  proof one_agent_is_seated_alone(self, roster, wishes)
  seats = edit_seating.seat_or_make_room(roster, @floor.desks_in_service(), wishes)
  Plan { floor: @floor, roster, seats }
}

// A colleague is sent to this agent's desk.
pub spec fn Plan.is_displaced(self, moves: [Wish], agent: Int) -> Bool {
  any move in moves {
    move.agent != agent and move.desk == @seats.get(agent) and @roster.ever_meet(agent, move.agent)
  }
}

// Moves some agents, ahead of anyone who has those desks now.
pub fn Plan.with_moves(self, moves: [Wish]) -> Plan {
  claim if succeeds {
    identical(result.floor, @floor) and identical(result.roster, @roster)
  }

  // Nobody else moves, unless they're displaced.
  claim if succeeds {
    every id, desk in @seats {
      result.seats.get(id) == desk
        or @is_displaced(moves, id)
        or any move in moves { move.agent == id }
    }
  }

  // Each move is made, unless it can't be or an earlier one is in its way.
  claim if succeeds {
    seating.answers_all(result.seats, @roster, @floor.desks_in_service(), moves)
  }

  claim if fails NoFreeDesk { agent } { @is_displaced(moves, agent) }

  stays = @wishes()
  proof only_the_displaced_stand(self, moves, stays, moves + stays)
  Plan(@floor, @roster, moves + stays)
}

pub data OutOfService { desk: Int }

// Moves one agent. Whoever is in the way takes the agent's old desk, or else another that's free.
pub fn Plan.with_agent_at(self, agent: Int, desk: Int) -> Plan {
  claim if succeeds {
    identical(result.floor, @floor) and identical(result.roster, @roster)
  }

  claim if succeeds and @seats.has(agent) and @floor.is_in_service(desk) {
    result.seats.get(agent) == desk
  }

  claim (fails OutOfService { .. }) == @floor.out_of_service.has(desk)

  // Only those who are in the way are moved. A desk in service is only refused for want of one for
  // them.
  claim if succeeds {
    every id, own in @seats {
      id == agent or result.seats.get(id) == own or (own == desk and @roster.ever_meet(id, agent))
    }
  }

  claim if fails NoFreeDesk { agent: standing } {
    standing != agent and @seats.get(standing) == desk and @roster.ever_meet(standing, agent)
  }

  // Two agents on one shift can always swap.
  claim every id, own in @seats {
    if id != agent and own == desk and @roster.shift_of(id) == @roster.shift_of(agent) {
      succeeds and result.seats.get(id) == @seats.get(agent)
    }
  }

  if @floor.out_of_service.has(desk) { fail OutOfService { desk } }
  swaps = @users_of(desk).map(other => Wish { agent: other, desk: @seats[agent] })
  stays = @wishes()
  spec wishes = [Wish { agent, desk }] + stays + swaps
  proof only_those_in_the_way_stand(self, agent, desk, stays, swaps, wishes)
  prove every id, own in @seats {
    if id != agent and own == desk and @roster.shift_of(id) == @roster.shift_of(agent) {
      every seats: Seats {
        if seating.is_sound(seats, @roster, @floor.desks_in_service())
            and seating.answers_all(seats, @roster, @floor.desks_in_service(), wishes) {
          seats.get(id) == @seats.get(agent)
        }
      }
    }
  } by {
    a_swap_is_granted(self, agent, id, stays, swaps, wishes)
  }

  Plan(@floor, @roster, [Wish { agent, desk }] + stays + swaps)
}

// The agents who use a desk over the day, in the order of their shifts.
pub fn Plan.users_of(self, desk: Int) -> List<Int> {
  claim every id: Int { result.has(id) == (@seats.get(id) == desk) }

  users = @seats.keys().filter(agent => @seats[agent] == desk)
  users.sorted_by(agent => @roster.shift_of(agent).map(shift => Int(shift)) else 0)
}

pub fn Plan.sitter_at(self, desk: Int, time: Time) -> Int? {
  claim every id: Int {
    (result == id) == (@seats.get(id) == desk and @roster.is_working(id, time))
  }

  @users_of(desk).first_where(agent => @roster.is_working(agent, time))
}
