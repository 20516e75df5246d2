// Seats the whole new roster that a sheet gives, with some desks named, and moves as few of the
// others as it can.
//
// Each agent who needs their own desk has one reserved. With three shifts, the rest fall into
// groups whose members all meet each other, and no other group. So each desk that isn't reserved
// can keep one agent of each group, whatever happens at the rest. That gives each desk a cost of
// its own, and the cheapest are reserved.
import ./plan { Plan }
import ./roster { Roster }
import ./seating { Seats, Wish, needs_own_desk }

pub data NoRoom { fits_without_named_desks: Bool }

// `named` has the desks that some of the new roster's agents must get.
pub fn seat_with_fewest_moves(plan: Plan, take roster: Roster, named: Seats) -> Plan {
  claim if succeeds {
    identical(result.floor, plan.floor) and identical(result.roster, roster)
  }

  claim if succeeds {
    every id, desk in named { result.seats.get(id) == desk }
  }

  // It's refused only if no seating has the named desks, and says truly whether any other would do.
  claim fails == not seating.has_room_around(named, roster, plan.floor.desks_in_service())
  claim if fails NoRoom { fits_without_named_desks } {
    fits_without_named_desks == seating.has_room(roster, plan.floor.desks_in_service())
  }

  if not has_room_for(named, roster, plan) {
    fail NoRoom { fits_without_named_desks: has_room_for(Seats(), roster, plan) }
  }

  Plan(plan.floor, roster, seating.wishes_for(named) + stays(plan, roster, named)) catch _ {
    panic("enough desks were reserved")
  }
}

fn has_room_for(named: Seats, roster: Roster, plan: Plan) -> Bool {
  claim result == seating.has_room_around(named, roster, plan.floor.desks_in_service())

  desks = plan.floor.desks_in_service()
  if not seating.is_sound(named, roster, desks) { return false }
  _ = seating.seat_by_wishes(roster, desks, seating.wishes_for(named)) catch _ { return false }
  true
}

// Those who keep their desks. Anyone else can then take any desk that's free, beginning with those
// who need their own.
fn stays(plan: Plan, roster: Roster, named: Seats) -> List<Wish> {
  var ranked =
    plan.floor.desks_in_service().keys().map(desk => options_at(desk, plan, roster, named))
  ranked.sort_by(it => (it.cost_of_reserving(), it.desk))
  reserved = roster.agents.count((id, _) => needs_own_desk(roster, id))

  var wishes = List<Wish>()
  for rank, it in ranked {
    keepers = if rank < reserved { it.if_reserved } else { it.if_shared }
    for agent in keepers.agents { wishes.push(Wish { agent, desk: it.desk }) }
  }

  wishes
}

// Who'd have one desk if it were reserved, and who would if it weren't.
data DeskOptions { desk: Int, if_reserved: Keepers = Keepers {}, if_shared: Keepers = Keepers {} }

// `named` counts those who were sent to the desk, and `settled` those whose shift didn't change.
data Keepers { agents: List<Int> = [], named: Int = 0, settled: Int = 0 }

// What's lost by reserving the desk, with what matters most coming first. An edit's
// `desks_to_clear` weighs only the second, since it has no named desks, and settles a tie for the
// shift that needs room. One ranking for both would change who gets which desk.
fn DeskOptions.cost_of_reserving(self) -> (Int, Int, Int) {
  (
    @if_shared.named - @if_reserved.named,
    @if_shared.agents.size - @if_reserved.agents.size,
    @if_shared.settled - @if_reserved.settled,
  )
}

fn options_at(desk: Int, plan: Plan, roster: Roster, named: Seats) -> DeskOptions {
  sent = named.keys().filter(id => named[id] == desk)
  users = plan.users_of(desk).filter(id => roster.shift_of(id) is not none and not named.has(id))
  settled = users.filter(id => roster.shift_of(id) == plan.roster.shift_of(id))

  var found = DeskOptions { desk }
  for agent in sent + settled + users.filter(id => not settled.has(id)) {
    edit keepers = if needs_own_desk(roster, agent) { found.if_reserved } else { found.if_shared }
    if keepers.agents.any(other => roster.ever_meet(agent, other)) { continue }
    keepers.agents.push(agent)
    keepers.named += Int(sent.has(agent))
    keepers.settled += Int(settled.has(agent))
  }

  found
}
