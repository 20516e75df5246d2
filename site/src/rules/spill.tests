import ./helpers { plan_of, pose, row_of, scattered }
import ./shifts { at_hour }
import ./sound_model

// Each reading as "listener < worst neighbor, total".
fn summary(plan: Plan, hour: Int) -> List<Text> {
  readings(plan, at_hour(hour)).map(it => match it.worst() {
    some(worst) => "{it.agent} < {worst.agent}, {sound.decibels_of(it.total()).to_fixed(1)}"
    none => "{it.agent} alone"
  })
}

test "the worst neighbor is the loudest, who needn't be the nearest" {
  // Agent 2 is 1.5 m from agent 1 and faces away, at 49.5 dB. Agent 3 is 2 m away and faces them,
  // at 54.0 dB. Together that's 55.3 dB.
  plan = plan_of(
    [pose(500, 500), pose(650, 500, facing: 90), pose(300, 500, facing: 90)],
    [:day, :day, :day],
  )
  expect summary(plan, 9)[0] == "1 < 3, 55.3"
}

test "two shifts hear each other only during their handover" {
  plan = plan_of(row_of(3), [:day, :mid, :night])
  expect summary(plan, 12) == ["1 alone"]
  expect summary(plan, 13) == ["1 < 2, 50.5", "2 < 1, 50.5"]
  expect summary(plan, 15) == ["2 alone"]
  expect summary(plan, 22) == ["3 alone"]
}

test "empty desks change nothing" {
  crowded = plan_of(row_of(2) + [pose(200, 200), pose(200, 300)], [:day, :day])
  expect summary(crowded, 9) == summary(plan_of(row_of(2), [:day, :day]), 9)
}

test "removing someone who's off shift doesn't change which of two equal voices is the worst" {
  plan = plan_of(row_of(4), [:night, :day, :day, :day])
  var roster = copy plan.roster
  roster.remove(1)
  expect summary(plan, 9).has("3 < 2, 53.5")
  expect summary(plan.with_roster(roster), 9) == summary(plan, 9)
}

test "an agent on leave is as silent as one who was never hired" {
  plan = plan_of(row_of(3), [:day, :day, :day])
  var roster = copy plan.roster
  roster.set_shift(3, none)
  expect summary(plan.with_roster(roster), 9) == ["1 < 2, 50.5", "2 < 1, 50.5"]
}

test "a loud voice and a turned head reach the neighbor, and not their owner" {
  plan = plan_of(row_of(2), [:day, :day])
  var roster = copy plan.roster
  roster.set_voice(1, :loud)
  roster.set_swivel(1, 90)
  expect summary(plan.with_roster(roster), 9) == ["1 < 2, 50.5", "2 < 1, 60.0"]
}

test "a screen between two agents quiets both" {
  plan = plan_of(row_of(2), [:day, :day], screens_owned: 1)
  var floor = copy plan.floor
  floor.add_screens([pose(200, 200, facing: 90)])
  expect summary(plan.with_floor(floor), 9) == ["1 < 2, 41.7", "2 < 1, 41.7"]
}

test "every voice, total and worst neighbor agrees with a slow model" (seed: u32) {
  plan = scattered(seed)
  for period in plan.roster.timetable.periods() {
    everyone = sound_model.at_work(plan, period.hours.start)
    found = readings(plan, period.hours.start)
    expect found.map(it => it.agent) == everyone
    for it in found {
      others = everyone.filter(other => other != it.agent)
      ear = plan.floor.desks[plan.seats[it.agent]].at
      powers = others.map(other => sound_model.power(plan, other, ear))
      expect it.voices.map(heard => heard.agent) == others

      // The readings round each power to a whole number.
      for i, heard in it.voices { expect F64(heard.power).is_near(powers[i], 0.51) }
      expect F64(it.total()).is_near(powers.sum(), 0.51 * F64(others.size))
      worst = it.worst().map(heard => sound_model.power(plan, heard.agent, ear)) else 0.0
      expect worst.is_near(powers.max() else 0.0, 1.0)
    }
  }
}
