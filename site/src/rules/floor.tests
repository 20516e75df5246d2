import ./helpers { pose }

fn small_floor() -> Floor { Floor(Room { width: 600, depth: 400 }, 2) }

test "a new desk takes the lowest free number" {
  var floor = small_floor()
  for x in [100, 200, 300] { _ = floor.add_desk(pose(x, 100)) }
  floor.remove_desk(2)
  expect floor.add_desk(pose(400, 100)) == 2
  expect floor.add_desk(pose(500, 100)) == 4
}

test "a desk that's out of service keeps its number and mark, and a new one starts in service" {
  var floor = small_floor()
  for x in [100, 200] { _ = floor.add_desk(pose(x, 100)) }
  floor.set_out_of_service(1, true)
  floor.put_desk(1, pose(100, 200))
  expect floor.add_desk(pose(300, 100)) == 3
  expect floor.desks_in_service().keys() == [2, 3]

  floor.remove_desk(1)
  expect floor.add_desk(pose(400, 100)) == 1 and floor.is_in_service(1)
}

test "removing a desk leaves another's mark alone" {
  var floor = small_floor()
  for x in [100, 200, 300] {
    floor.set_out_of_service(floor.add_desk(pose(x, 100)), x > 100)
  }

  for desk in [1, 2] { floor.remove_desk(desk) }
  expect floor.out_of_service.keys() == [3]
}

test "a chair can't be put on another, though a desk can be nudged" {
  var floor = small_floor()
  _ = floor.add_desk(pose(100, 100))
  expect floor.add_desk(pose(150, 100)) fails Misfit.chairs_too_close
  floor.put_desk(1, pose(110, 100))
  expect floor.add_desk(pose(170, 100)) == 2
}

test "screens run out, and those in use can't be written off" {
  var floor = small_floor()
  floor.add_screens([pose(100, 100)])
  expect floor.add_screens([pose(200, 100), pose(300, 100)]) fails Misfit.no_spare_screens
  expect floor.spare_screens() == 1
  expect floor.set_screens_owned(0) fails Misfit.screens_in_use
}

test "the room can't shrink past its furniture" {
  var floor = small_floor()
  _ = floor.add_desk(pose(500, 100))
  expect floor.resize(Room { width: 400, depth: 400 }) fails Misfit.outside_room
  floor.resize(Room { width: 600, depth: 300 })
  expect floor.room.depth == 300
}

test "a screen stands across the way that it faces" {
  line = screen_barrier(pose(100, 200)).line
  expect (line.from.x, line.from.y, line.to.x, line.to.y) == (30.0, 200.0, 170.0, 200.0)
}
