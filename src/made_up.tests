// Made-up deposits and pits, for the tests of the fit's parts.
import math { tau }
import random
import ./bearing { Bearing }
import ./measures { Position, Sample, Thickness }

// ## Pits

pub const vent = Position { easting_m: 500_000, northing_m: 4_000_000 }

pub fn sample_at(east_m: F64, north_m: F64, thickness_mm: F64) -> Sample {
  easting_m = vent.easting_m + (east_m.round().to_int() else panic("it's finite"))
  northing_m = vent.northing_m + (north_m.round().to_int() else panic("it's finite"))
  hundredths = (thickness_mm * 100.0).round().to_int() else panic("it's finite")
  Sample {
    position: Position { easting_m, northing_m },
    thickness_mm: measures.Millimeters.units(hundredths),
  }
}

// A fit is never given a pit of zero, so drawn pits are raised to some least thickness.
pub fn above_zero(drawn: [Sample], least: Thickness = 0.01) -> List<Sample> {
  drawn.map(sample => Sample { ..sample, thickness_mm: max(sample.thickness_mm, least) })
}

pub fn tenths_apart(a: Int, b: Int) -> Int {
  min((a - b).floor_mod(3_600), (b - a).floor_mod(3_600))
}

pub fn mean_direction(samples: [Sample]) -> Bearing {
  east_m = samples.sum(sample => F64(sample.position.easting_m - vent.easting_m))
  north_m = samples.sum(sample => F64(sample.position.northing_m - vent.northing_m))
  bearing.from_radians(east_m.atan2(north_m))
}

// ## Deposits

// A made-up deposit. It's 2 m thick at the vent, and e times thinner at a semi-major axis of 4 km.
pub data Truth { degrees: F64, offset: F64 = 0.7, width: F64 = 0.5, exponent: F64 = 1.0 }

pub fn any_truth(tenths: Bearing, seed: Int) -> Truth {
  var rng = random.new(seed + 1)
  Truth {
    degrees: F64(tenths) / 10.0,
    offset: 0.4 + 0.4 * rng.float(),
    width: 0.3 + 0.4 * rng.float(),
    exponent: 0.7 + 0.4 * rng.float(),
  }
}

// Walks around known isopachs, so it shares no formula with the model's search for a pit's isopach.
// Each thickness is off by a factor of up to e to the power of `noise`. The pits lie on the `arc`
// of each isopach, in radians from its downwind end.
pub fn Truth.dig(
  self,
  count: Int,
  noise: F64,
  seed: Int = 1,
  arc: (F64, F64) = (0.0, tau),
) -> List<Sample> {
  var rng = random.new(seed), samples = List<Sample>()
  (sin, cos) = (@degrees.to_radians().sin(), @degrees.to_radians().cos())
  for _ in 0..count {
    (semi_major_m, turn) = (500.0 + 12_000.0 * rng.float(), arc.0 + (arc.1 - arc.0) * rng.float())
    along = semi_major_m * (@offset + turn.cos())
    across = semi_major_m * @width * turn.sin()
    fall = (semi_major_m / 4_000.0).pow(@exponent) + noise * (2.0 * rng.float() - 1.0)
    samples.push(
      sample_at(along * sin + across * cos, along * cos - across * sin, 2_000.0 * (-fall).exp())
    )
  }

  samples
}

// Digs only where the direction from the vent is `from` to `to` degrees off the axis.
pub fn Truth.dig_sector(
  self,
  from: F64,
  to: F64,
  count: Int,
  noise: F64,
  seed: Int,
) -> List<Sample> {
  samples = @dig(100 * count, noise, seed).filter(sample => from <= @degrees_off_axis(sample) <= to)
  samples[..count]
}

// How far a pit's direction from the vent is from the deposit's axis, in degrees.
fn Truth.degrees_off_axis(self, sample: Sample) -> F64 {
  east_m = F64(sample.position.easting_m - vent.easting_m)
  north_m = F64(sample.position.northing_m - vent.northing_m)
  (east_m.atan2(north_m) - @degrees.to_radians()).cos().acos().to_degrees()
}
