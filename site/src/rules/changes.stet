// What differs between two plans, agent by agent, for the page to show before it's done.
import ./plan { Plan }
import ./seating { Seats }

pub data Move { key agent: Int, from: Int, to: Int }

// Each list has agents' ids, in roster order.
pub data Changes {
  added: List<Int>,
  removed: List<Int>,
  new_shifts: List<Int>,
  new_voices: List<Int>,
  moves: List<Move>,
}

pub spec fn Changes.mentions(self, agent: Int) -> Bool {
  @added.has(agent)
    or @removed.has(agent)
    or @new_shifts.has(agent)
    or @new_voices.has(agent)
    or any move in @moves { move.agent == agent }
}

pub fn between(before: Plan, after: Plan) -> Changes {
  spec old_agents = before.roster.agents
  spec new_agents = after.roster.agents
  claim every id: Int {
    result.added.has(id) == (new_agents.has(id) and not old_agents.has(id))
  }

  claim every id: Int {
    result.removed.has(id) == (old_agents.has(id) and not new_agents.has(id))
  }

  claim every id: Int {
    result.new_shifts.has(id)
      == ((old_agents.get(id), new_agents.get(id)) is (some(a), some(b)) and a.shift != b.shift)
  }

  claim every id: Int {
    result.new_voices.has(id)
      == ((old_agents.get(id), new_agents.get(id)) is (some(a), some(b)) and a.voice != b.voice)
  }

  claim result.moves == moves(before, after)

  // Anyone whose desk differs is listed, if only for going on leave or coming back.
  claim every id: Int {
    result.mentions(id) or after.seats.get(id) == before.seats.get(id)
  }

  (was, now) = (before.roster.agents, after.roster.agents)
  kept = before.roster.ids().filter(id => now.has(id))
  Changes {
    added: after.roster.ids().filter(id => not was.has(id)),
    removed: before.roster.ids().filter(id => not now.has(id)),
    new_shifts: kept.filter(id => was[id].shift != now[id].shift),
    new_voices: kept.filter(id => was[id].voice != now[id].voice),
    moves: moves(before, after),
  }
}

// The desk of everyone who didn't have it before, including those who had none. They're in the
// order that they were seated.
pub fn new_desks(before: Plan, after: Plan) -> Seats {
  claim every agent: Int {
    result.get(agent)
      == if before.seats.get(agent) == after.seats.get(agent) {
        none
      } else {
        after.seats.get(agent)
      }
  }

  after.seats.filter((agent, desk) => before.seats.get(agent) != desk)
}

// Those with a new desk who had one before, in roster order. A preview lists the others as added or
// as changing shift.
pub fn moves(before: Plan, after: Plan) -> List<Move> {
  claim every move: Move {
    result.has(move)
      == (before.seats.get(move.agent) == move.from
        and after.seats.get(move.agent) == move.to
        and move.from != move.to)
  }

  claim every agent, from in before.seats {
    if after.seats.get(agent) is some(to) { from == to or result.has(Move { agent, from, to }) }
  }

  desks = new_desks(before, after)
  before.seats.keys().sorted().filter_map(agent => {
    Move { agent, from: before.seats[agent], to: try desks.get(agent) }
  })
}
