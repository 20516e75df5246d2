// The measure that suggestions try to lower: the power at every headset, added up over time.
import ./plan { Plan }
import ./rating
import ./shifts { Period, Shift }
import ./sound
import ./spill

// `power` and `half_hours` are both summed over the agents. `overheard` counts those who are over
// the limit at any time.
pub data Exposure { power: Int = 0, half_hours: Int = 0, overheard: Int = 0 }

// The level at an average headset, or none if nobody ever has a neighbor.
pub fn Exposure.average(self) -> F64? {
  if @power == 0 { return none }
  sound.decibels_of(@power) - sound.decibels_of(@half_hours)
}

pub fn all_day(plan: Plan) -> Exposure { over(plan, plan.roster.timetable.periods()) }

// This includes the other shifts' agents, for as long as they share the floor with this one.
pub fn during(plan: Plan, shift: Shift) -> Exposure {
  over(plan, plan.roster.timetable.periods().filter(period => period.shifts.has(shift)))
}

fn over(plan: Plan, periods: [Period]) -> Exposure {
  var power = 0, half_hours = 0, overheard = Set<Int>()
  for period in periods {
    for reading in spill.readings(plan, period.hours.start) {
      power += reading.total() * period.hours.length()
      half_hours += period.hours.length()
      if rating.rate(reading, plan.floor.limit) == :overheard { overheard.add(reading.agent) }
    }
  }

  Exposure { power, half_hours, overheard: overheard.size }
}
