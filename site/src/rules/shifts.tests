fn hours(start: Int, end: Int) -> Hours { Hours { start: at_hour(start), end: at_hour(end) } }

expect clock_text(0) == "00:00"
expect clock_text(27) == "13:30"
expect hours(22, 6).length() == 16

test "a shift that starts as another ends doesn't overlap it" {
  expect not hours(6, 14).overlaps(hours(14, 22))
  expect not hours(22, 6).overlaps(hours(6, 14))
}

test "shifts overlap across midnight" {
  expect hours(22, 6).overlaps(hours(5, 14))
  expect hours(1, 2).overlaps(hours(22, 6))
}

test "the usual day has one handover" {
  expect Timetable {}.periods().map(period => "{period.label()} {period.hours.label()}")
    == ["Day 06:00–13:00", "Day + Mid 13:00–15:00", "Mid 15:00–22:00", "Night 22:00–06:00"]
}

test "each working half hour is in one period, which names its shifts" (timetable: Timetable) {
  periods = timetable.periods()
  for time in 0..day_length {
    working = Shift.all.filter(shift => timetable.hours(shift).covers(time))
    found = periods.filter(period => period.hours.covers(time)).map(period => period.shifts)
    if working.is_empty() { expect found.is_empty() } else { expect found == [working] }
  }
}
