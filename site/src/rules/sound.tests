// The expected levels were worked out by hand from the formulas in README.md.

const facing_east = Source { mouth: Vector {}, forward: Vector { x: 1.0 }, decibels: 60.0 }

fn wall(x: Int, height: Int) -> Barrier {
  line = Segment { from: Vector { x: F64(x), y: -500.0 }, to: Vector { x: F64(x), y: 500.0 } }
  Barrier { line, height }
}

fn level_at(x: F64, y: F64, barriers: [Barrier] = []) -> Text {
  facing_east.path_to(Vector { x, y }, barriers).level().to_fixed(1)
}

test "a voice falls by 6 dB as the distance doubles" {
  expect [level_at(100, 0), level_at(200, 0), level_at(400, 0)] == ["60.0", "54.0", "48.0"]
}

test "a voice is quieter to the side, and quietest behind" {
  expect [level_at(0, 100), level_at(0, -100), level_at(-100, 0)] == ["56.5", "56.5", "53.0"]
}

test "a partition costs more as the detour over it grows" {
  // The detour is 2 × √(100² + 40²) − 200 = 15.4 cm, and 10 log(3 + 20 × 15.4 / 68.6) = 8.7.
  expect level_at(200, 0, barriers: [wall(100, 160)]) == "45.2"

  // Nearer the mouth, it's √(30² + 40²) + √(170² + 40²) − 200 = 24.6 cm, which costs 10.1.
  expect level_at(200, 0, barriers: [wall(30, 160)]) == "43.9"

  // This one would cost 15.2, but for the ceiling.
  expect level_at(200, 0, barriers: [wall(100, 240)]) == "39.0"
}

test "a partition does nothing if it's no higher than a mouth, or isn't in between" {
  expect level_at(200, 0, barriers: [wall(100, 120), wall(-50, 200), wall(250, 200)]) == "54.0"
}

test "the detour goes over every partition that's high enough to touch it" {
  // The string is 50 + 140 + 50 cm long, and passes above the partition in the middle.
  walls = [wall(170, 160), wall(100, 150), wall(30, 160)]
  path = facing_east.path_to(Vector { x: 200.0 }, walls)
  expect path.detour().is_near(40.0, 1e-9)
  expect path.taut_string().size == 4
}

fn slanted(x1: F64, y1: F64, x2: F64, y2: F64) -> Barrier {
  Barrier {
    line: Segment { from: Vector { x: x1, y: y1 }, to: Vector { x: x2, y: y2 } },
    height: 160,
  }
}

test "a slanted partition counts where the path crosses it, whichever end comes first" {
  // Its middle is 100 cm along, which would give 45.2, but it's crossed at 30 cm.
  expect level_at(200, 0, barriers: [slanted(10, -20, 190, 160)]) == "43.9"
  expect level_at(200, 0, barriers: [slanted(190, 160, 10, -20)]) == "43.9"

  // The first reaches the path's line behind the listener, and the second stops short of it.
  expect level_at(200, 0, barriers: [slanted(100, -110, 300, 90), slanted(31, 1, 190, 160)])
    == "54.0"
}

test "a slanted path is measured along its own line" {
  // It's 200 cm long, and meets the wall at 30 cm. Its cosine of 0.6 costs another 1.4.
  expect level_at(120, 160, barriers: [wall(18, 160)]) == "42.5"
}

test "two partitions that meet on the path count as one, and leave no gap" {
  corner = [slanted(50, -80, 100, 0), slanted(100, 0, 20, 70)]
  expect level_at(200, 0, barriers: corner) == "45.2"
}

test "two equal voices are 3 dB louder than one" {
  expect decibels_of(power_of(50.0) + power_of(50.0)).to_fixed(1) == "53.0"
}

type Across = Int where 1 <= it <= 399
type Tall = Int where 100 <= it <= 240

test "another partition never makes a voice louder" (walls: List<(Across, Tall)>) {
  var barriers = List<Barrier>(), before = 1000.0
  for (x, height) in walls {
    barriers.push(wall(x, height))
    after = facing_east.path_to(Vector { x: 400.0 }, barriers).level()
    expect after <= before + 1e-9
    before = after
  }
}
