import ./floor { Misfit, Room }
import ./helpers { plan_of, pose }

test "a new desk continues the selected one's row, on whichever side is free" {
  var floor = copy plan_of([pose(300, 300, facing: 90)], []).floor
  expect desk(edit floor, :desk(1)) == :desk(2) and floor.desks[2] == pose(300, 440, facing: 90)
  expect desk(edit floor, :desk(1)) == :desk(3) and floor.desks[3] == pose(300, 160, facing: 90)
  expect desk(edit floor, :desk(1)) == :desk(4) and floor.desks[4] == pose(1000, 500)
}

test "a small room fills up" {
  var floor = Floor(Room { width: 300, depth: 300 }, 0)
  _ = desk(edit floor, none)
  _ = partition(edit floor)
  expect desk(edit floor, none) fails Misfit.no_space
}
