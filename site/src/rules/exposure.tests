import ./helpers { plan_of, row_of }

test "the average weighs each period by its length" {
  // The two hear each other at 50.5 dB for 2 of their 9 hours, and 10 log(2 / 9) is −6.5.
  plan = plan_of(row_of(3), [:day, :mid, :night])
  expect all_day(plan).half_hours == 18 + 18 + 16
  expect during(plan_of(row_of(2), [:day, :mid]), :day).half_hours == 18 + 4
  expect all_day(plan_of(row_of(2), [:day, :mid])).average().map(it => it.to_fixed(1)) == "43.9"
  expect during(plan, :night).average() is none
}
