import ./helpers { plan_of, row_of }
import ./roster { Agent }

test "someone who had no desk has a new one, but hasn't moved" {
  before = plan_of(row_of(4), [:day, :day, :day])
  var roster = copy before.roster
  roster.set_shift(3, none)
  ana = roster.add(Agent { name: "Ana", shift: :day })
  after = before.with_roster(roster).with_agent_at(2, 1)
  expect new_desks(before, after).map((agent, desk) => (agent, desk)) == [(2, 1), (ana, 3), (1, 2)]
  expect moves(before, after)
    == [Move { agent: 1, from: 1, to: 2 }, Move { agent: 2, from: 2, to: 1 }]
}
