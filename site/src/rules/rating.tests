import ./spill { Heard }

fn hearing(levels: [F64]) -> Reading {
  voices = levels.map(level => Heard { agent: 2, desk: 2, power: sound.power_of(level) })
  Reading { agent: 1, desk: 1, voices }
}

test "a seat is rated by its rounded level" {
  ratings = [54.4, 54.6, 57.4, 57.6].map(level => rate(hearing([level]), 58))
  expect ratings == [:quiet, :borderline, :borderline, :overheard]
}

test "voices add up to a rating, and nobody at all is quiet" {
  expect rate(hearing([55.0, 55.0]), 58) == :overheard
  expect rate(hearing([]), 58) == :quiet
}

test "at every limit, the least power that's overheard is the first to be shown as the limit" {
  for limit in 30..=80 {
    power = least_overheard(limit)
    expect level_of(power) == limit and level_of(power - 1) == limit - 1
  }
}
