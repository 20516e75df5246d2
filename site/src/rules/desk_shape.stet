// The size of a desk, measured from the middle of its chair.

pub const near_edge = 28
pub const far_edge = 86
pub const half_width = 66
pub const chair_radius = 25
