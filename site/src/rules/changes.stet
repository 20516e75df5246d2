// What differs between two plans, agent by agent, for the page to show before it's done.
import ./plan { Plan }

pub data Move { key agent: Int, from: Int, to: Int }

// Each list has agents' ids, in roster order.
pub data Changes {
  added: List<Int>,
  removed: List<Int>,
  new_shifts: List<Int>,
  new_voices: List<Int>,
  moves: List<Move>,
}

pub fn between(before: Plan, after: Plan) -> Changes {
  (was, now) = (before.roster.agents, after.roster.agents)
  kept = was.keys().sorted().filter(id => now.has(id))
  Changes {
    added: now.keys().sorted().filter(id => not was.has(id)),
    removed: was.keys().sorted().filter(id => not now.has(id)),
    new_shifts: kept.filter(id => was[id].shift != now[id].shift),
    new_voices: kept.filter(id => was[id].voice != now[id].voice),
    moves: moves(before, after),
  }
}

// Those who have a desk in both plans, and not the same one, in roster order.
pub fn moves(before: Plan, after: Plan) -> List<Move> {
  claim every move: Move {
    result.has(move)
      == (before.seats.get(move.agent) == move.from
        and after.seats.get(move.agent) == move.to
        and move.from != move.to)
  }

  before.seats.keys().sorted().filter_map(agent => {
    (from, to) = (before.seats[agent], try after.seats.get(agent))
    if from == to { none } else { Move { agent, from, to } }
  })
}
