// How far to pan a zoomed plan to show a piece. It works along one direction at a time.

// `middle` is that of a view that's `size` across, on a plan that runs from 0 to 1. This moves it
// as little as it takes to show the stretch from `low` to `high`, or else that stretch's own
// middle.
pub fn middle_showing(middle: F64, size: F64, low: F64, high: F64) -> F64 {
  half = size / 2.0
  wanted = if high - low > size {
    (low + high) / 2.0
  } else {
    min(max(middle, high - half), low + half)
  }

  min(max(wanted, half), 1.0 - half)
}
