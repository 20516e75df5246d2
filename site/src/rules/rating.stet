// Turns readings into the figures and words that the page shows.
import ./floor { Limit }
import ./sound
import ./spill { Reading }

// A seat that's this near the limit would pass it if its neighbors' noise doubled.
pub const margin = 3

pub table Rating | label: Str {
  quiet          | "Quiet"
  borderline     | "Borderline"
  overheard      | "Overheard"
}

// A power in whole decibels, or none for silence.
pub fn level_of(power: Int) -> Int? {
  if power == 0 { none } else { sound.decibels_of(power).round().to_int_clamped() }
}

// This goes by the level as it's shown, so a seat that reads 58 is never under a limit of 58.
pub fn rate(reading: Reading, limit: Limit) -> Rating {
  level = level_of(reading.total()) else return :quiet
  if level >= limit { :overheard } else if level >= limit - margin { :borderline } else { :quiet }
}

// The least power that's rated as overheard.
pub fn least_overheard(limit: Limit) -> Int {
  (10.0).pow((F64(limit) - 0.5) / 10.0).ceil().to_int_clamped()
}
