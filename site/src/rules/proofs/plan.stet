// The lemmas that lead from a list of wishes to what each change of a plan claims.
part of plan

spec fn Plan.is_wished_by(self, wishes: [Wish]) -> Bool {
  (every wish in wishes { @seats.get(wish.agent) == wish.desk })
    and every agent, desk in @seats { wishes.has(Wish { agent, desk }) }
}

proof fn a_new_floor_keeps_its_desks(plan: Plan, floor: Floor, wishes: [Wish], seats: Seats) {
  require plan.is_wished_by(wishes)
    and seating.answers_all(seats, plan.roster, floor.desks_in_service(), wishes)

  claim every id, desk in plan.seats { not floor.is_in_service(desk) or seats.get(id) == desk }
}

proof fn a_refused_floor_lacks_a_desk(plan: Plan, floor: Floor, wishes: [Wish]) {
  require plan.is_wished_by(wishes)

  claim every agent: Int {
    if seating.may_refuse(plan.roster, floor.desks_in_service(), wishes, agent) {
      plan.floor_strands(floor, agent) and not any seats: Seats {
        seating.seats_everyone(seats, plan.roster, floor.desks_in_service())
          and plan.keeps_desks_on(floor, seats)
      }
    }
  }

  prove every kept: Seats {
    if seating.answers_all(kept, plan.roster, floor.desks_in_service(), wishes) {
      every id, desk in plan.seats { not floor.is_in_service(desk) or kept.has(id) }
    }
  } by {
    a_new_floor_keeps_its_desks(plan, floor, wishes, kept)
  }
}

// Those whose hours haven't changed come before those whose hours have.
spec fn Plan.puts_the_unchanged_first(self, roster: Roster, wishes: [Wish]) -> Bool {
  every later in 0..wishes.size {
    every earlier in 0..later {
      if @has_new_hours(roster, wishes[earlier].agent) {
        @has_new_hours(roster, wishes[later].agent)
      }
    }
  }
}

proof fn the_same_hours_meet_as_before(plan: Plan, roster: Roster, one: Int, other: Int) {
  claim plan.has_new_hours(roster, one)
    or plan.has_new_hours(roster, other)
    or roster.ever_meet(one, other) == plan.roster.ever_meet(one, other)
}

proof fn only_a_clash_takes_a_desk(
  plan: Plan,
  roster: Roster,
  wishes: [Wish],
  seats: Seats,
  id: Int,
) {
  require plan.is_wished_by(wishes) and plan.puts_the_unchanged_first(roster, wishes)
  require seating.answers_all(seats, roster, plan.floor.desks_in_service(), wishes)

  claim plan.stays_or_gives_way(roster, seats, id)

  prove every wish in wishes {
    plan.has_new_hours(roster, id)
      or plan.has_new_hours(roster, wish.agent)
      or roster.ever_meet(id, wish.agent) == plan.roster.ever_meet(id, wish.agent)
  } by {
    the_same_hours_meet_as_before(plan, roster, id, wish.agent)
  }
}

proof fn a_new_roster_keeps_what_it_can(plan: Plan, roster: Roster, wishes: [Wish]) {
  require plan.is_wished_by(wishes) and plan.puts_the_unchanged_first(roster, wishes)

  claim every seats: Seats {
    if seating.answers_all(seats, roster, plan.floor.desks_in_service(), wishes) {
      every id: Int { plan.stays_or_gives_way(roster, seats, id) }
    }
  }

  claim every agent: Int {
    if seating.may_refuse(roster, plan.floor.desks_in_service(), wishes, agent) {
      plan.roster_strands(roster, agent)
    }
  }

  prove every seats: Seats {
    if seating.answers_all(seats, roster, plan.floor.desks_in_service(), wishes) {
      every id: Int { plan.stays_or_gives_way(roster, seats, id) }
    }
  } by {
    prove every id: Int { plan.stays_or_gives_way(roster, seats, id) } by {
      only_a_clash_takes_a_desk(plan, roster, wishes, seats, id)
    }
  }
}

proof fn one_agent_is_seated_alone(plan: Plan, roster: Roster, wishes: [Wish]) {
  require plan.is_wished_by(wishes) and plan.puts_the_unchanged_first(roster, wishes)

  claim every agent: Int {
    if plan.could_spare_all_but(agent, roster) {
      (every standing: Int {
        not seating.may_refuse(roster, plan.floor.desks_in_service(), wishes, standing)
      })
        and every seats: Seats {
          if seating.answers_all(seats, roster, plan.floor.desks_in_service(), wishes) {
            plan.spares_all_but(agent, roster, seats)
          }
        }
    }
  }

  a_new_roster_keeps_what_it_can(plan, roster, wishes)
}

proof fn only_the_displaced_stand(plan: Plan, moves: [Wish], stays: [Wish], wishes: [Wish]) {
  require plan.is_wished_by(stays) and wishes == moves + stays

  claim every seats: Seats {
    if seating.answers_all(seats, plan.roster, plan.floor.desks_in_service(), wishes) {
      every id, _ in plan.seats { seats.has(id) or plan.is_displaced(moves, id) }
    }
  }
}

proof fn only_those_in_the_way_stand(
  plan: Plan,
  agent: Int,
  desk: Int,
  stays: [Wish],
  swaps: [Wish],
  wishes: [Wish],
) {
  require plan.is_wished_by(stays) and wishes == [Wish { agent, desk }] + stays + swaps

  claim every standing: Int {
    if seating.may_refuse(plan.roster, plan.floor.desks_in_service(), wishes, standing) {
      standing != agent
        and plan.seats.get(standing) == desk
        and plan.roster.ever_meet(standing, agent)
    }
  }

  prove every seats: Seats {
    if seating.answers_all(seats, plan.roster, plan.floor.desks_in_service(), wishes) {
      every id, own in plan.seats {
        seats.has(id) or (id != agent and own == desk and plan.roster.ever_meet(id, agent))
      }
    }
  }
}

proof fn a_swap_is_granted(
  plan: Plan,
  agent: Int,
  other: Int,
  stays: [Wish],
  swaps: [Wish],
  wishes: [Wish],
) {
  require plan.seats.has(agent) and plan.seats.has(other) and agent != other
  require plan.roster.shift_of(agent) == plan.roster.shift_of(other)
  require plan.is_wished_by(stays) and swaps.has(Wish { agent: other, desk: plan.seats[agent] })
  require every swap in swaps {
    plan.seats.get(swap.agent) == plan.seats[other] and swap.desk == plan.seats[agent]
  }

  require wishes == [Wish { agent, desk: plan.seats[other] }] + stays + swaps

  claim every seats: Seats {
    if seating.is_sound(seats, plan.roster, plan.floor.desks_in_service())
        and seating.answers_all(seats, plan.roster, plan.floor.desks_in_service(), wishes) {
      seats.get(other) == plan.seats[agent]
    }
  }

  prove plan.roster.ever_meet(agent, other)
  prove every id: Int {
    plan.roster.ever_meet(agent, id) == plan.roster.ever_meet(other, id)
  }
}
