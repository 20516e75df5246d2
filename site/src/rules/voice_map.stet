// How loud the voices are everywhere in the room, as the bands of a noise map.
import ./contours { Grid }
import ./floor { Barrier, Room }
import ./geometry { Vector }
import ./sound { Source }

pub const band_levels = [46, 49, 52, 55, 58, 61, 64]

// A larger room gets larger cells, so that its map takes no longer.
const cell_count = 12_000.0

pub data Scene { room: Room, sources: List<Source>, barriers: List<Barrier> }

// `outline` is an SVG path round everywhere that's at least this loud.
pub data Band { key level: Int, outline: Text }

pub fn Scene.bands(self) -> List<Band> {
  grid = @sampled()
  band_levels.map(level => Band { level, outline: svg_path(grid.outlines(F64(level))) })
}

fn Scene.sampled(self) -> Grid {
  (width, depth) = (F64(@room.width), F64(@room.depth))
  side = (width * depth / cell_count).sqrt()
  columns = (width / side).round().to_int_clamped(1, 1000)
  rows = (depth / side).round().to_int_clamped(1, 1000)
  cell = Vector { x: width / F64(columns), y: depth / F64(rows) }
  values = List.filled_by(
    columns * rows,
    i => @level_at(contours.middle_of(cell, i % columns, i / columns)),
  )

  Grid { columns, rows, cell, values }
}

fn Scene.level_at(self, place: Vector) -> F64 {
  power = @sources.sum(source => Int(source.path_to(place, @barriers).power()))
  if power == 0 { 0.0 } else { sound.decibels_of(power) }
}

fn svg_path(outlines: [List<Vector>]) -> Text {
  var path = ""
  for outline in outlines {
    corners = outline.map(corner => "{corner.x.round()} {corner.y.round()}")
    path.add("M{corners.join(" ")}Z")
  }

  path
}
