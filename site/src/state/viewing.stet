// The part of the day that the page is showing, and what the headsets hear then.
import ../rules/shifts { Time, at_hour }
import ../rules/spill
import ./document

// A time is kept in place of a period, since the periods change with the shifts' hours.
var chosen_time: Time = at_hour(13)

pub live periods = document.plan.roster.timetable.periods()
pub live period = @periods.first_where(it => it.hours.covers(@chosen_time)) else @periods[0]
pub live time = @period.hours.start
pub live readings = spill.readings(document.plan, @time)

pub fn show(time: Time) { @chosen_time = time }

pub fn name_of(agent: Int) -> Text { document.plan.roster.agents.get(agent)?.name else "" }
