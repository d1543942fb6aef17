// The race is worked out in whole numbers, so that its rules can be proved exactly. Lengths are in
// micrometers and time is in ticks. A speed is a length per tick, and a push or a pull is the speed
// that it adds in a tick.

pub const meter = 1_000_000
pub const centimeter = meter / 100
pub const inch = 25_400
pub const foot = 12 * inch
pub const yard = 3 * foot

pub const second = 100
pub const meter_per_second = meter / second
pub const meter_per_second_squared = meter_per_second / second

// How far something has come, from not at all to `full`.
pub const full = 10_000
pub type Share = Int where 0 <= it <= full

pub fn as_fraction(share: Share) -> F64 { F64(share) / F64(full) }

// A place on the grass, measured from the starting line and from the rail nearest the camera.
pub data Spot { along: Int, across: Int }

pub fn distance(from: Spot, to: Spot) -> Int {
  // It's the length of the straight line between them, rounded down.
  spec length = to.along - from.along
  spec width = to.across - from.across
  spec square = length * length + width * width
  claim result >= 0 and result * result <= square < (result + 1) * (result + 1)

  (along, across) = (to.along - from.along, to.across - from.across)
  (along * along + across * across).isqrt()
}

pub fn in_meters(length: Int) -> F64 { F64(length) / F64(meter) }

pub fn from_meters(meters: F64) -> Int { (meters * F64(meter)).round().to_int_clamped() }

expect distance(Spot { along: 1, across: 9 }, Spot { along: 4, across: 5 }) == 5
expect from_meters(0.9144) == yard and in_meters(yard) == 0.9144
