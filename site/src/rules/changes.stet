// What differs between two plans, agent by agent, for the page to show before it's done.
import ./plan { Plan }

pub data Move { key agent: Int, from: Int, to: Int }

// Those who have a desk in both plans, and not the same one, in roster order.
pub fn moves(before: Plan, after: Plan) -> List<Move> {
  claim every move: Move {
    result.has(move)
      == (before.seats.get(move.agent) == move.from
        and after.seats.get(move.agent) == move.to
        and move.from != move.to)
  }

  before.seats.keys().sorted().filter_map(agent => {
    (from, to) = (before.seats[agent], try after.seats.get(agent))
    if from == to { none } else { Move { agent, from, to } }
  })
}
