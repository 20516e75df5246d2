// How loud the voices are everywhere in the room, as the bands of a noise map.
import ./contours { Grid }
import ./floor { Barrier, Room }
import ./geometry { Vector }
import ./plan { Plan }
import ./shifts { Time }
import ./sound { Source }
import ./spill

pub const band_levels = [46, 49, 52, 55, 58, 61, 64]

// A larger room gets larger cells, so that its map takes no longer.
const cell_count = 12_000.0

pub data Scene { room: Room, sources: List<Source>, barriers: List<Barrier> }

// The voices of everyone who's at work, or of just the one who's chosen.
pub fn scene_of(plan: Plan, time: Time, chosen: Int?) -> Scene {
  spec shown = spill.at_work(plan, time).filter(id => chosen is none or chosen == id)
  claim result.sources.size == shown.size
  claim every i, id in shown { identical(result.sources[i], spill.voice_of(plan, id)) }
  claim result.room == plan.floor.room and identical(result.barriers, plan.floor.barriers())

  agents = spill.at_work(plan, time).filter(id => chosen is none or chosen == id)
  sources = agents.map(id => spill.talker(plan, id).source)
  Scene { room: plan.floor.room, sources, barriers: plan.floor.barriers() }
}

// The map is drawn from a scene alone, so neither an empty desk nor an absent agent shows on it.
pub proof fn empty_desks_leave_no_mark(one: Plan, other: Plan, time: Time, chosen: Int?) {
  require spill.are_alike_at(one, other, time) and one.floor.room == other.floor.room

  claim if scene_of(one, time, chosen) returns before
      and scene_of(other, time, chosen) returns after {
    identical(before, after)
  }

  same_members_sorted(spill.at_work(one, time), spill.at_work(other, time), (a, b) => a < b)
}

// `outline` is an SVG path round everywhere that's at least this loud.
pub data Band { key level: Int, outline: Text }

pub fn Scene.bands(self) -> List<Band> {
  grid = @sampled()
  band_levels.map(level => Band { level, outline: svg_path(grid.outlines(F64(level))) })
}

fn Scene.sampled(self) -> Grid {
  (width, depth) = (F64(@room.width), F64(@room.depth))
  side = (width * depth / cell_count).sqrt()
  columns = (width / side).round().to_int_clamped(1, 1000)
  rows = (depth / side).round().to_int_clamped(1, 1000)
  cell = Vector { x: width / F64(columns), y: depth / F64(rows) }
  values = List.filled_by(
    columns * rows,
    i => @level_at(contours.middle_of(cell, i % columns, i / columns)),
  )

  Grid { columns, rows, cell, values }
}

fn Scene.level_at(self, place: Vector) -> F64 {
  power = @sources.sum(source => Int(source.path_to(place, @barriers).power()))
  if power == 0 { 0.0 } else { sound.decibels_of(power) }
}

fn svg_path(outlines: [List<Vector>]) -> Text {
  var path = ""
  for outline in outlines {
    corners = outline.map(corner => "{corner.x.round()} {corner.y.round()}")
    path.add("M{corners.join(" ")}Z")
  }

  path
}
