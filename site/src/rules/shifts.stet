// When each shift works, and which shifts share the floor. The timetable is the same every day.

pub const day_length = 48

// A time of day, counted in half hours from midnight.
pub type Time = Int where 0 <= it < day_length

pub fn at_hour(hour: Int) -> Time { hour * 2 }

pub fn clock_text(time: Time) -> Text { "{(time / 2).zero_pad(2)}:{(time % 2 * 30).zero_pad(2)}" }

// From `start` up to but not including `end`, which may be on the next day.
pub data Hours { start: Time, end: Time } where start != end

pub fn Hours.length(self) -> Int { (@end - @start).floor_mod(day_length) }

pub fn Hours.label(self) -> Text { "{clock_text(@start)}–{clock_text(@end)}" }

pub fn Hours.covers(self, time: Time) -> Bool {
  claim result == ((time - @start).floor_mod(day_length) < @length())

  if @start < @end { @start <= time < @end } else { time >= @start or time < @end }
}

pub fn Hours.overlaps(self, other: Hours) -> Bool {
  claim result == (any time: Time { @covers(time) and other.covers(time) })

  @covers(other.start) or other.covers(@start)
}

pub table Shift | label: Str {
  day           | "Day"
  mid           | "Mid"
  night         | "Night"
}

// An agent who has no shift is on leave.
pub fn shift_label(shift: Shift?) -> Text { shift?.label else "On leave" }

pub data Timetable {
  day: Hours = Hours { start: 12, end: 30 },
  mid: Hours = Hours { start: 26, end: 44 },
  night: Hours = Hours { start: 44, end: 12 },
}

pub fn Timetable.hours(self, shift: Shift) -> edit Hours {
  match shift {
    :day => @day
    :mid => @mid
    :night => @night
  }
}

pub fn Timetable.overlap(self, one: Shift, other: Shift) -> Bool {
  @hours(one).overlaps(@hours(other))
}

// A stretch of the day during which nobody comes or goes.
pub data Period { hours: Hours, shifts: List<Shift> }

pub fn Period.label(self) -> Text { @shifts.map(shift => "{shift.label}").join(" + ") }

// Cuts the day wherever a shift starts or ends, beginning with the day shift. Stretches when the
// floor is empty are left out.
pub fn Timetable.periods(self) -> List<Period> {
  var cuts = Shift.all.flat_map(shift => [@hours(shift).start, @hours(shift).end])
  cuts.sort_by(time => (time - @day.start).floor_mod(day_length))
  cuts.dedup()

  var periods = List<Period>()
  for i, start in cuts {
    shifts = Shift.all.filter(shift => @hours(shift).covers(start))
    if shifts.is_empty() { continue }
    periods.push(Period { hours: Hours { start, end: cuts[(i + 1) % cuts.size] }, shifts })
  }

  periods
}
