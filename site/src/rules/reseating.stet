// Seats a whole new roster at once, with some desks named, and moves as few of the others as it
// can.
//
// Call an agent a loner if their shift meets every other, so that they can't share a desk. With
// three shifts, the rest fall into groups whose members all meet each other, and no other group. So
// once the loners' desks are chosen, each other desk can keep one agent of each group, whatever
// happens at the rest. That gives each desk a price of its own, and the loners take the cheapest.
import ./plan { Plan }
import ./roster { Roster }
import ./seating { Seats, Wish }

pub data NoRoom { fits_without_named_desks: Bool }

// `named` has the desks that some of the new roster's agents must get.
pub fn reseat(plan: Plan, take roster: Roster, named: Seats) -> Plan {
  claim if succeeds {
    identical(result.floor, plan.floor) and identical(result.roster, roster)
  }

  claim if succeeds {
    every id, desk in named { result.seats.get(id) == desk }
  }

  // It's refused only if no seating has the named desks, and says truly whether any other would do.
  claim fails == not seating.has_room_around(named, roster, plan.floor.desks_in_service())
  claim if fails NoRoom { fits_without_named_desks } {
    fits_without_named_desks == seating.has_room(roster, plan.floor.desks_in_service())
  }

  if not has_room_for(named, roster, plan) {
    fail NoRoom { fits_without_named_desks: has_room_for(Seats(), roster, plan) }
  }

  Plan(plan.floor, roster, seating.wishes_for(named) + stays(plan, roster, named)) catch _ {
    panic("those who stay leave the loners enough desks")
  }
}

fn has_room_for(named: Seats, roster: Roster, plan: Plan) -> Bool {
  claim result == seating.has_room_around(named, roster, plan.floor.desks_in_service())

  desks = plan.floor.desks_in_service()
  if not seating.is_sound(named, roster, desks) { return false }
  _ = seating.arrange(roster, desks, seating.wishes_for(named)) catch _ { return false }
  true
}

// Those who keep their desks. Anyone else can then take any desk that's free, loners first.
fn stays(plan: Plan, roster: Roster, named: Seats) -> List<Wish> {
  var offers = plan.floor.desks_in_service().keys().map(desk => offer(desk, plan, roster, named))
  offers.sort_by(it => (it.price(), it.desk))
  loners = roster.agents.count((id, _) => is_loner(roster, id))

  var wishes = List<Wish>()
  for rank, it in offers {
    keepers = if rank < loners { it.loners } else { it.sharers }
    for agent in keepers.agents { wishes.push(Wish { agent, desk: it.desk }) }
  }

  wishes
}

fn is_loner(roster: Roster, agent: Int) -> Bool {
  roster.shift_of(agent) is not none and seating.sharing_shifts(roster, agent) == 0
}

// Who'd have one desk if it went to the loners, and who would if it didn't.
data Offer { desk: Int, loners: Keepers = Keepers {}, sharers: Keepers = Keepers {} }

// `named` counts those who were sent to the desk, and `settled` those whose shift didn't change.
data Keepers { agents: List<Int> = [], named: Int = 0, settled: Int = 0 }

// What's lost if the loners get the desk, with what matters most coming first.
fn Offer.price(self) -> (Int, Int, Int) {
  (
    @sharers.named - @loners.named,
    @sharers.agents.size - @loners.agents.size,
    @sharers.settled - @loners.settled,
  )
}

fn offer(desk: Int, plan: Plan, roster: Roster, named: Seats) -> Offer {
  sent = named.keys().filter(id => named[id] == desk)
  users = plan.users_of(desk).filter(id => roster.shift_of(id) is not none and not named.has(id))
  settled = users.filter(id => roster.shift_of(id) == plan.roster.shift_of(id))

  var found = Offer { desk }
  for agent in sent + settled + users.filter(id => not settled.has(id)) {
    edit keepers = if is_loner(roster, agent) { found.loners } else { found.sharers }
    if keepers.agents.any(other => roster.ever_meet(agent, other)) { continue }
    keepers.agents.push(agent)
    keepers.named += Int(sent.has(agent))
    keepers.settled += Int(settled.has(agent))
  }

  found
}
