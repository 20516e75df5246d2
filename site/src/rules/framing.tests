test "the view moves as little as it takes" {
  // What's in view already moves nothing, and anything else comes just inside the nearer edge.
  expect middle_showing(0.5, 0.25, 0.4375, 0.5625) == 0.5
  expect middle_showing(0.5, 0.25, 0.75, 0.875) == 0.75
  expect middle_showing(0.5, 0.25, 0.125, 0.25) == 0.25

  // What's too long has its middle shown, and the view never leaves the plan.
  expect middle_showing(0.75, 0.25, 0.0, 0.5) == 0.25
  expect middle_showing(0.5, 0.25, -0.125, 0.0625) == 0.125
  expect middle_showing(0.5, 1.0, 0.875, 1.125) == 0.5
}
