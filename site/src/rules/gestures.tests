import ./floor { Misfit, Partition }
import ./geometry { Point }
import ./helpers { desks_of, plan_of, pose, row_of }
import ./plan { OutOfService }

fn by(x: Int, y: Int) -> Vector { Vector { x: F64(x), y: F64(y) } }

// Three desks at 100, 300 and 500 across, a screen and a partition, in a room of 2000 by 1000.
fn furnished() -> Plan {
  plan = plan_of(row_of(3), [:day, :day], screens_owned: 1)
  var floor = copy plan.floor
  floor.add_screens([pose(900, 500)])
  floor.add_partition(Partition {
    from: Point { x: 400, y: 600 },
    to: Point { x: 200, y: 700 },
    height: 150,
  })

  plan.with_floor(floor)
}

test "a dragged desk lands on the grid, and stops at the walls" {
  expect drag(furnished(), :body(:desk(1)), by(14, 216)).floor.desks[1] == pose(110, 420)
  expect drag(furnished(), :body(:desk(1)), by(-900, -900)).floor.desks[1] == pose(70, 90)
  expect drag(furnished(), :body(:desk(1)), by(200, 0)) fails Misfit.chairs_too_close
}

test "a partition keeps its shape against a wall" {
  moved = drag(furnished(), :body(:partition(0)), by(-900, 900)).floor.partitions[0]
  expect (moved.from, moved.to) == (Point { x: 200, y: 900 }, Point { x: 0, y: 1000 })
}

test "one end of a partition moves alone, but not onto the other" {
  moved = drag(furnished(), :end(0, :to), by(30, 0)).floor.partitions[0]
  expect (moved.from, moved.to) == (Point { x: 400, y: 600 }, Point { x: 230, y: 700 })
  expect drag(furnished(), :end(0, :to), by(200, -100)) fails Misfit.no_length
}

test "a desk faces away from its handle" {
  expect drag(furnished(), :turn_handle(:desk(2)), by(-70, -68)).floor.desks[2]
    == pose(300, 200, facing: 90)
}

test "an agent goes to the desk that they're dropped on, or else stays" {
  expect desks_of(drag(furnished(), :sitter(1), by(390, -50))) == [3, 2]
  expect desks_of(drag(furnished(), :sitter(1), by(200, 0))) == [2, 1]
  expect desks_of(drag(furnished(), :sitter(1), by(400, 300))) == [1, 2]
}

test "a drop on a desk that's out of service is refused, though another is within reach" {
  plan = plan_of([pose(100, 200), pose(300, 200), pose(440, 200)], [:day]).with_desk_out(2, true)
  expect drag(plan, :sitter(1), by(260, 0)) fails OutOfService { desk: 2 }
  expect desks_of(drag(plan, :sitter(1), by(280, 0))) == [3]
}

test "no drags can push a desk through a wall" (moves: List<(Bool, i16, i16)>) {
  var plan = furnished()
  for (is_turn, x, y) in moves {
    grip: Grip = if is_turn { :turn_handle(:desk(1)) } else { :body(:desk(1)) }
    plan = drag(plan, grip, by(x, y)) catch :chairs_too_close { continue }
    corners = desk_shape.corners(plan.floor.desks[1])
    expect corners.all(corner => 0.0 <= corner.x <= 2000.0 and 0.0 <= corner.y <= 1000.0)
  }
}
