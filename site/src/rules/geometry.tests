fn line(x1: F64, y1: F64, x2: F64, y2: F64) -> Segment {
  Segment { from: Vector { x: x1, y: y1 }, to: Vector { x: x2, y: y2 } }
}

test "an offset turns with its pose" {
  at = Point { x: 100, y: 100 }
  expect Pose { at, facing: 0 }.offset(30, 10) == Vector { x: 110.0, y: 70.0 }
  expect Pose { at, facing: 90 }.offset(30, 10) == Vector { x: 130.0, y: 110.0 }
}

test "a bearing reads back from its direction" (facing: Bearing) {
  expect bearing(Vector.toward(facing).degrees().round().to_int_clamped()) == facing
}

test "a path crosses a wall only between its own ends" {
  path = line(0, 0, 100, 0)
  expect path.crossing(line(25, -10, 25, 10)) == 0.25
  expect path.crossing(line(25, 0, 25, 10)) == 0.25
  expect path.crossing(line(25, 1, 25, 10)) is none
  expect path.crossing(line(125, -10, 125, 10)) is none
  expect path.crossing(line(10, 0, 90, 0)) is none
}
