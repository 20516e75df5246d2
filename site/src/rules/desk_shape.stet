// The size of a desk, measured from the middle of its chair.
import ./geometry { Pose, Vector }

pub const near_edge = 28
pub const far_edge = 86
pub const half_width = 66
pub const chair_radius = 25

// The space that a sitter needs behind them.
const back_edge = -40

// The corners of the floor that a desk and its chair take up, going clockwise.
pub fn corners(desk: Pose) -> List<Vector> {
  [
    desk.offset(far_edge, -half_width),
    desk.offset(far_edge, half_width),
    desk.offset(back_edge, half_width),
    desk.offset(back_edge, -half_width),
  ]
}

// The middle of the desk's top.
pub fn middle(desk: Pose) -> Vector { desk.offset((near_edge + far_edge) / 2, 0) }
