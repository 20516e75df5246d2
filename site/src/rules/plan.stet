// A whole plan: the floor, the roster, and who sits where.
import json { Json }
import ./floor { Floor }
import ./roster { Roster }
import ./seating { Seats, Wish }
import ./shifts { Time }

pub type Plan { pub readonly floor: Floor, pub readonly roster: Roster, pub readonly seats: Seats }
  // Every agent on a shift has exactly one desk, since `seats` holds one for each of its keys.
  claim every id, agent in @roster.agents { @seats.has(id) == (agent.shift is not none) }
  claim every id, desk in @seats { @roster.agents.has(id) and @floor.desks.has(desk) }
  // Nobody ever arrives to find someone else at their desk.
  // allow(slow-guard): One room holds some hundreds of agents at the most.
  claim every one, desk in @seats {
    every other, other_desk in @seats {
      one == other or desk != other_desk or not @roster.ever_meet(one, other)
    }
  }

pub Plan is Json

// Every change makes a new plan through here, and fails if it would leave someone standing.
pub fn Plan.new(take floor: Floor, take roster: Roster, wishes: [Wish]) -> Plan {
  claim if succeeds {
    identical(result.floor, floor) and identical(result.roster, roster)
  }

  seats = seating.arrange(roster, floor.desks, wishes)
  Plan { floor, roster, seats }
}

// Everyone would like to stay where they are.
fn Plan.wishes(self) -> List<Wish> { @seats.map((agent, desk) => Wish { agent, desk }) }

// Anyone whose desk has gone is given another.
pub fn Plan.with_floor(self, take floor: Floor) -> Plan { Plan(floor, @roster, @wishes()) }

// If new hours make two agents need one desk, the one whose hours didn't change keeps it.
pub fn Plan.with_roster(self, take roster: Roster) -> Plan {
  wishes = @wishes().sorted_by(wish => roster.hours_of(wish.agent) != @roster.hours_of(wish.agent))
  Plan(@floor, roster, wishes)
}

// Moves some agents, ahead of anyone who has those desks now.
pub fn Plan.with_moves(self, moves: [Wish]) -> Plan { Plan(@floor, @roster, moves + @wishes()) }

// Moves one agent. Whoever is in the way takes the agent's old desk, or else another that's free.
pub fn Plan.with_agent_at(self, agent: Int, desk: Int) -> Plan {
  swaps = @users_of(desk).map(other => Wish { agent: other, desk: @seats[agent] })
  Plan(@floor, @roster, [Wish { agent, desk }] + @wishes() + swaps)
}

// The agents who use a desk over the day, in the order of their shifts.
pub fn Plan.users_of(self, desk: Int) -> List<Int> {
  users = @seats.keys().filter(agent => @seats[agent] == desk)
  users.sorted_by(agent => @roster.shift_of(agent).map(shift => Int(shift)) else 0)
}

pub fn Plan.sitter_at(self, desk: Int, time: Time) -> Int? {
  @users_of(desk).first_where(agent => @roster.is_working(agent, time))
}
