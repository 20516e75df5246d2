// The expected levels were worked out by hand from the formulas in README.md.

const facing_east = Source { mouth: Vector {}, forward: Vector { x: 1.0 }, decibels: 60.0 }

fn wall(x: Int, height: Int) -> Barrier {
  line = Segment { from: Vector { x: F64(x), y: -500.0 }, to: Vector { x: F64(x), y: 500.0 } }
  Barrier { line, height }
}

fn level_at(x: F64, y: F64, barriers: [Barrier] = []) -> Text {
  facing_east.path_to(Vector { x, y }, barriers).level().to_fixed(1)
}

test "a voice falls by 6 dB as the distance doubles" {
  expect [level_at(100, 0), level_at(200, 0), level_at(400, 0)] == ["60.0", "54.0", "48.0"]
}

test "a voice is quieter to the side, and quietest behind" {
  expect [level_at(0, 100), level_at(0, -100), level_at(-100, 0)] == ["56.5", "56.5", "53.0"]
}

test "a partition costs more as the detour over it grows" {
  // The detour is 2 × √(100² + 40²) − 200 = 15.4 cm, and 10 log(3 + 20 × 15.4 / 68.6) = 8.7.
  expect level_at(200, 0, barriers: [wall(100, 160)]) == "45.2"

  // Nearer the mouth, it's √(30² + 40²) + √(170² + 40²) − 200 = 24.6 cm, which costs 10.1.
  expect level_at(200, 0, barriers: [wall(30, 160)]) == "43.9"

  // This one would cost 15.2, but for the ceiling.
  expect level_at(200, 0, barriers: [wall(100, 240)]) == "39.0"
}

test "a partition does nothing if it's no higher than a mouth, or isn't in between" {
  expect level_at(200, 0, barriers: [wall(100, 120), wall(-50, 200), wall(250, 200)]) == "54.0"
}

test "the detour goes over every partition that's high enough to touch it" {
  // The string is 50 + 140 + 50 cm long, and passes above the partition in the middle.
  walls = [wall(170, 160), wall(100, 150), wall(30, 160)]
  path = facing_east.path_to(Vector { x: 200.0 }, walls)
  expect path.detour().is_near(40.0, 1e-9)
  expect path.taut_string().size == 4
}

test "two equal voices are 3 dB louder than one" {
  expect decibels_of(power_of(50.0) + power_of(50.0)).to_fixed(1) == "53.0"
}

type Across = Int where 1 <= it <= 399
type Tall = Int where 100 <= it <= 240

test "another partition never makes a voice louder" (walls: List<(Across, Tall)>) {
  var barriers = List<Barrier>(), before = 1000.0
  for (x, height) in walls {
    barriers.push(wall(x, height))
    after = facing_east.path_to(Vector { x: 400.0 }, barriers).level()
    expect after <= before + 1e-9
    before = after
  }
}
