// A straight furlong of grass, in four lanes.
import ./units { centimeter, yard }

pub const finish_line = 220 * yard
pub const lane_count = 4
pub const lane_width = 240 * centimeter

// How far a goat may stray from the middle of her lane.
pub const leeway = 60 * centimeter

// Lane 0 is nearest the camera.
pub type Lane = Int where 0 <= it < lane_count

pub fn middle_of(lane: Lane) -> Int { lane * lane_width + lane_width / 2 }
