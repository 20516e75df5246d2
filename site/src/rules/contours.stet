// Traces the outlines of the places where a sampled value reaches a level, by marching squares.
import ./geometry { Vector }

// One value for the middle of each cell, row by row.
pub data Grid { columns: Int, rows: Int, cell: Vector, values: List<F64> }

// A sample's column and row, which may be one step outside the grid.
type Node = (Int, Int)

// Two neighboring samples, of which the first reaches the level and the second doesn't.
type Edge = (Node, Node)

pub fn middle_of(cell: Vector, column: Int, row: Int) -> Vector {
  Vector { x: (F64(column) + 0.5) * cell.x, y: (F64(row) + 0.5) * cell.y }
}

fn Grid.value(self, node: Node) -> F64? {
  (column, row) = node
  if 0 <= column < @columns and 0 <= row < @rows { @values[row * @columns + column] } else { none }
}

fn Grid.reaches(self, node: Node, level: F64) -> Bool {
  @value(node) is some(value) and value >= level
}

// Each outline is closed. One that's inside another is a hole in it.
pub fn Grid.outlines(self, level: F64) -> List<List<Vector>> {
  var links = Map<Edge, Edge>()
  for row in -1..@rows {
    for column in -1..@columns { @link_square(column, row, level, edit links) }
  }

  var outlines = List<List<Vector>>()
  while not links.is_empty() {
    var edge = copy links.key_at(0), outline = List<Vector>()
    while links.swap_remove(edge) is some(next) {
      outline.push(@crossing(edge, level))
      edge = next
    }

    outlines.push(outline)
  }

  outlines
}

// Going clockwise round a square of four samples, joins each side that leaves the region to the
// next that comes back into it.
fn Grid.link_square(self, column: Int, row: Int, level: F64, edit links: Map<Edge, Edge>) {
  corners = [(column, row), (column + 1, row), (column + 1, row + 1), (column, row + 1)]
  for side in 0..4 {
    if not @reaches(corners[side], level) or @reaches(corners[(side + 1) % 4], level) { continue }
    var back = side + 2
    while not @reaches(corners[back % 4], level) { back += 1 }
    links[(corners[side], corners[(side + 1) % 4])] = (corners[back % 4], corners[(back - 1) % 4])
  }
}

// Where the value passes the level along an edge. An edge that leaves the grid is cut at the rim.
fn Grid.crossing(self, edge: Edge, level: F64) -> Vector {
  (inner, outer) = edge
  high = @value(inner) else panic("an edge starts inside the grid")
  fraction = if @value(outer) is some(low) { (high - level) / (high - low) } else { 0.5 }
  from = middle_of(@cell, inner.0, inner.1)
  from + (middle_of(@cell, outer.0, outer.1) - from) * fraction
}
