// The model of how a deposit thins away from its vent. Its isopachs are taken to be copies of one
// ellipse, scaled about the vent, and the one whose semi-major axis is `a` has the thickness
//
//     vent thickness * exp(-decay * (a / scale) ^ exponent)
//
// The six unknowns are the vent thickness, the decay, the exponent, and the ellipse's bearing,
// offset and width. The scale is the pits' typical distance from the vent.
import extra/dual { Elementary }
import ./ellipses { Shape }
import ./measures { Position, Sample, Thickness }

// A sample, placed from the vent in units of the scale, so that the search works alike at any size.
pub data Point { east: F64, north: F64, log_thickness: F64 }

pub fn Point.new(vent: Position, scale_m: F64, sample: Sample) -> Point {
  Point {
    east: F64(sample.position.easting_m - vent.easting_m) / scale_m,
    north: F64(sample.position.northing_m - vent.northing_m) / scale_m,
    log_thickness: log_of(sample.thickness_mm),
  }
}

// It's at least a meter, since every pit may be at the vent.
pub fn typical_distance_m(vent: Position, samples: [Sample]) -> F64 {
  total =
    samples.map(sample => Point(vent, 1.0, sample)).sum(point => point.east.hypot(point.north))
  max(total / F64(samples.size), 1.0)
}

fn log_of(thickness: Thickness) -> F64 { F64(thickness).ln() }

// ## The unknowns

// The numbers that the search varies. The last four aren't the model's own values, but are mapped
// into their ranges, where zero gives a moderate one.
pub data Unknowns<T> {
  angle: T,
  log_vent_thickness: T,
  log_decay: T,
  exponent: T,
  offset: T,
  width: T,
}

// The solver takes them as an array, in which the angle has this place.
pub const unknown_count = 6
pub const angle_place = 0

pub fn Unknowns.from_array<T: Copy>(array: [T; unknown_count]) -> Unknowns<T> {
  [angle, log_vent_thickness, log_decay, exponent, offset, width] = array
  Unknowns { angle, log_vent_thickness, log_decay, exponent, offset, width }
}

pub fn Unknowns.to_array<T: Copy>(self) -> [T; unknown_count] {
  [@angle, @log_vent_thickness, @log_decay, @exponent, @offset, @width]
}

// ## The model

// `angle` is the bearing in radians. `offset` and `width` are shares of the semi-major axis.
pub data Model<T> { angle: T, log_vent_thickness: T, decay: T, exponent: T, offset: T, width: T }

// Any unknowns give a deposit that thins outward, with the vent inside every isopach. So the search
// needs no constraints.
pub fn Model.from_unknowns<T: Elementary>(unknowns: Unknowns<T>) -> Model<T> {
  Model {
    angle: unknowns.angle,
    log_vent_thickness: unknowns.log_vent_thickness,
    decay: unknowns.log_decay.exp(),
    exponent: between(0.2, 2.2, unknowns.exponent),
    offset: between(0.0, 0.99, unknowns.offset),
    width: between(0.02, 1.0, unknowns.width),
  }
}

// Maps all numbers smoothly into a range, with zero at its middle.
fn between<T: Elementary>(low: F64, high: F64, free: T) -> T {
  (free.tanh() + 1.0) * ((high - low) / 2.0) + low
}

// Returns how far the model is from each point, in the logarithm of thickness.
pub fn Model.errors<T: Elementary>(self, points: [Point]) -> List<T> {
  (sin, cos) = @angle.sin_cos()
  squeeze = 1.0 - @offset * @offset
  stretch = squeeze / (@width * @width)
  points.map(point => {
    at_vent = @log_vent_thickness - point.log_thickness
    if point.east == 0.0 and point.north == 0.0 { return at_vent }  // The root has no slope here.

    along = sin * point.east + cos * point.north
    across = cos * point.east - sin * point.north

    // This solves (along - offset * a)^2 + (across / width)^2 = a^2 for the point's isopach.
    semi_major = ((along * along + stretch * across * across).sqrt() - @offset * along) / squeeze
    at_vent - @decay * (semi_major.ln() * @exponent).exp()
  })
}

// Returns the semi-major axis of the isopach of this thickness, in units of the scale, or none if
// the deposit is nowhere thicker than that.
pub fn semi_major(model: Model<F64>, thickness: Thickness) -> F64? {
  require thickness > 0

  fall = model.log_vent_thickness - log_of(thickness)
  if fall <= 0.0 { return none }
  (fall / model.decay).pow(1.0 / model.exponent)
}

pub fn shape(model: Model<F64>) -> Shape {
  Shape { offset: thousandths(model.offset), width: thousandths(model.width) }
}

fn thousandths(share: F64) -> Int {
  (share * 1_000.0).round().to_int() else panic("a fit's shape is finite")
}
