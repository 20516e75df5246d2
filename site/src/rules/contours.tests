fn grid_of(side: Int, values: [F64]) -> Grid {
  Grid { columns: side, rows: side, cell: Vector { x: 10.0, y: 10.0 }, values }
}

test "a peak is ringed where the value passes the level" {
  [ring] = grid_of(3, [0.0, 0.0, 0.0, 0.0, 4.0, 0.0, 0.0, 0.0, 0.0]).outlines(3.0) else panic("one")
  expect ring.map(it => "{it.x} {it.y}").sorted() == ["12.5 15", "15 12.5", "15 17.5", "17.5 15"]
}

// Whether a place is filled by the even-odd rule, as the page draws it.
fn is_filled(outlines: [List<Vector>], place: Vector) -> Bool {
  var is_inside = false
  for outline in outlines {
    for i, a in outline {
      b = outline[(i + 1) % outline.size]
      if (a.y > place.y) == (b.y > place.y) { continue }
      if place.x < a.x + (b.x - a.x) * (place.y - a.y) / (b.y - a.y) { is_inside = not is_inside }
    }
  }

  is_inside
}

test "the outlines hold just the samples that reach the level" (loud: [Bool; 16]) {
  grid = grid_of(4, loud.map(is_loud => if is_loud { 1.0 } else { 0.0 }))
  outlines = grid.outlines(0.4)
  for i, is_loud in loud {
    expect is_filled(outlines, middle_of(grid.cell, i % 4, i / 4)) == is_loud
  }
}
