// Compass bearings, clockwise from the map grid's north.
import math { tau }

const full_turn = 3_600
pub const half_turn = full_turn / 2

// In tenths of a degree.
pub type Bearing = Int where 0 <= it < full_turn

// Returns the bearing that's nearest to an angle, which may be negative or several turns.
pub fn from_radians(angle: F64) -> Bearing {
  // Round before wrapping, or 359.96 degrees would become 3600.
  wrap(tenths(angle))
}

fn wrap(angle_tenths: Int) -> Bearing {
  claim never panics
  claim (angle_tenths - result) % 3_600 == 0  // It points the same way.

  angle_tenths.floor_mod(full_turn)
}

// Whether two bearings are at most 90 degrees apart, the short way around.
pub fn is_within_right_angle(a: Bearing, b: Bearing) -> Bool {
  claim result == ((a - b).abs() <= 900 or (a - b).abs() >= 2_700)

  wrap(a - b + full_turn / 4) <= half_turn
}

// Returns how far apart two bearings are, the short way around.
pub fn tenths_between(a: Bearing, b: Bearing) -> Int { min(wrap(a - b), wrap(b - a)) }

// Returns an angle in tenths of a degree.
pub fn tenths(radians: F64) -> Int {
  (radians / tau * F64(full_turn)).round().to_int() else panic("a fit's angles are finite")
}

pub fn to_radians(bearing: Bearing) -> F64 { F64(bearing) / F64(full_turn) * tau }
