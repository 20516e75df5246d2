import ./floor { screen_barrier }
import ./helpers { plan_of, pose }

// Whether a screen can stand near a desk whose chair is at 300, 300 and which faces north.
fn screen_fits(x: Int, y: Int, facing: Int) -> Bool {
  floor = plan_of([pose(300, 300)], []).floor
  can_stand(screen_barrier(pose(x, y, facing: facing)).line, floor.room, footprints(floor))
}

test "a screen can stand along a desk, but not on it or through its chair" {
  expect screen_fits(300, 210, 0) and screen_fits(370, 280, 90) and screen_fits(420, 170, 45)
  expect not screen_fits(300, 240, 0)
  expect not screen_fits(300, 320, 0)
  expect not screen_fits(380, 280, 45)
}

test "a screen can't stand through a wall of the room" {
  expect screen_fits(70, 600, 0) and not screen_fits(60, 600, 0)
}
