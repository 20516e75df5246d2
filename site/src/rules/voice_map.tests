import ./geometry { Point }
import ./helpers { scattered }
import ./sound_model

const room = Room { width: 1000, depth: 600 }

test "a band reaches as far as the voice stays that loud" {
  // 60 dB falls to 52 at 2.51 m ahead, and 53 dB falls to 52 at 1.12 m behind.
  source = Source {
    mouth: Vector { x: 400.0, y: 300.0 },
    forward: Vector { x: 1.0 },
    decibels: 60.0,
  }

  xs = Scene { room, sources: [source], barriers: [] }.sampled()
    .outlines(52.0)
    .flatten()
    .map(it => it.x)
  expect (xs.max() else 0.0).is_near(651.0, 1.0)
  expect (xs.min() else 0.0).is_near(288.0, 1.0)
}

test "an empty room has a blank map" {
  expect Scene { room, sources: [], barriers: [] }.bands().all(band => band.outline.is_empty())
}

test "the level anywhere is that of the agents at work, by a slow model" (
  seed: u32,
  time: Time,
  spot: Point,
) {
  (plan, place) = (scattered(seed), Point { x: spot.x % 801, y: spot.y % 601 })
  everyone = sound_model.at_work(plan, time)
  for chosen in [none, some(1)] {
    shown = if chosen is none { everyone } else { everyone.filter(id => id == 1) }
    level = scene_of(plan, time, chosen).level_at(place.vector())
    if shown.is_empty() {
      expect level == 0.0
    } else {
      // Each power is rounded to a whole number.
      power = shown.map(id => sound_model.power(plan, id, place)).sum()
      expect (10.0).pow(level / 10.0).is_near(power, 0.51 * F64(shown.size))
    }
  }
}
