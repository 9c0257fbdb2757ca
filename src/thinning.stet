// Fits how a deposit thins away from its vent. Its isopachs are taken to be copies of one ellipse,
// scaled about the vent, and the one whose semi-major axis is `a` has the thickness
//
//     vent thickness * exp(-decay * (a / scale) ^ exponent)
//
// The six unknowns are the vent thickness, the decay, the exponent, and the ellipse's bearing,
// offset and width. They minimize the squared error in the logarithm of the pits' thicknesses.
import math { pi, tau }
import extra/dual { Dual, Elementary }
import ./bearing { Bearing }
import ./direction { Candidate }
import ./ellipses { Reach, Shape }
import ./least_squares { Estimate }
import ./measures { Contours, Millimeters, Position, Sample, Thickness, max_distance_m }
import ./sides

pub type Thinning {
  pub readonly bearing: Bearing,
  // One standard error, in tenths of a degree. It's 1800 if the pits say nothing of the direction.
  pub readonly bearing_error: Int,
  pub readonly shape: Shape,
  // The root mean square of the pits' errors in the logarithm of thickness.
  pub readonly misfit: F64,
  // The sum of those errors' squares.
  pub readonly squared_error: F64,
  // One pit's likely error. It's estimated from the closest fit, which may not be this one.
  pub readonly scatter: F64,
  model: Model<F64>,
  scale_m: F64,
}

// Returns the logarithm of the factor by which the fit is too thick at a sample. `vent` is the one
// that it was fitted around.
pub fn Thinning.error_at(self, vent: Position, sample: Sample) -> F64 {
  require sample.thickness_mm > 0

  @model.errors([Point(vent, @scale_m, sample)])[0]
}

// Returns the fit's thickness at a position, or none if that's over 1 km.
pub fn Thinning.thickness_at(self, vent: Position, position: Position) -> Thickness? {
  millimeters = @error_at(vent, Sample { position, thickness_mm: 1 }).exp()
  Thickness.of(try Millimeters.from_float(millimeters, :half_even))
}

pub type Extent = reaches(Reach) | too_thick | too_wide

pub fn Extent.reach(self) -> Reach? {
  if self is :reaches(reach) { reach } else { none }
}

// The order that the cases come in, as a deposit thins.
pub table rank(extent: Extent) -> Int {
  :too_thick  => 0
  :reaches(_) => 1
  :too_wide   => 2
}

// Returns each contour's extent. The formula puts them in order, but that rests on how `ln` and
// `pow` round, so one that would fall back to an earlier case repeats the last instead.
pub fn Thinning.extents(self, chosen: Contours) -> List<Extent> {
  claim result.size == chosen.size
  claim every j in 0..result.size, i in 0..j { rank(result[i]) <= rank(result[j]) }
  claim every i in 0..result.size {
    own = @extent(chosen[i])
    result[i] == if i > 0 and rank(own) < rank(result[i - 1]) { result[i - 1] } else { own }
  }

  var extents = chosen.map(thickness => @extent(thickness))
  for i in 1..extents.size {
    if rank(extents[i]) < rank(extents[i - 1]) { extents[i] = extents[i - 1] }
  }

  extents
}

// Returns how far the isopach of this thickness reaches, or why there's none.
fn Thinning.extent(self, thickness: Thickness) -> Extent {
  require thickness > 0

  fall = @model.log_vent_thickness - log_of(thickness)
  if fall <= 0.0 { return :too_thick }
  reach_m = @scale_m * (fall / @model.decay).pow(1.0 / @model.exponent)
  :reaches(reach_m.round().to_int(low: 0, high: max_distance_m) else return :too_wide)
}

const unknown_count = 6
const bearing_unknown = 0
const offset_unknown = 4
type Unknowns = [F64; unknown_count]
type Slope = Dual<F64, unknown_count>
type Minimum = Estimate<unknown_count>

// The error can have several minima, so the search starts from this many bearings.
const start_count = 8

// With up to this many pits, it also starts from more shapes. More pits seldom leave a minimum that
// only those reach, and take longer to fit.
const max_few_points = 30

// How hard the search is drawn to a moderate decay and shape. It's enough to keep the answer finite
// when the pits are all in one spot or one line, and too little to matter when they're spread out.
const prior_weight = 0.1

// A few pits can fit well by luck, so the bearing's error takes each to be at least 20% off.
const min_noise = 0.2

pub fn fit(vent: Position, samples: [Sample]) -> Thinning {
  require not samples.is_empty() and samples.all(sample => sample.thickness_mm > 0)

  claim last sides.choose(found, closest, side, scatter) returned at
    and side == sides.pits_side(vent, samples)
    and at < found.size
    and result.bearing == found[at].bearing
    and direction.reaches_rivals(result.bearing_error, found, closest, at, scatter)

  // An axis that points away from a one-sided survey never looks sure.
  claim if sides.lie_beyond_some_line(vent, samples)
      and sides.pits_side(vent, samples) is some(toward) {
    if 900 < (result.bearing - toward).abs() < 2_700 { result.bearing_error == 1_800 }
  }

  scale_m = typical_distance_m(vent, samples)
  points = samples.map(sample => Point(vent, scale_m, sample))
  side = sides.pits_side(vent, samples)
  minima = search(points, side)
  closest_at =
    minima.find_min_by(minimum => minimum.sum_of_squares) else panic("there are several starts")
  closest = minima[closest_at]
  deviation = noise(squared_error(closest, points), points.size)

  var found = copy minima
  if side is some(toward) and sides.points_away(bearing_of(closest), side) {
    // In a narrow fan, every one of `search`'s starts can end up pointing away from the pits.
    start = turned(closest, toward)
    found.push(descend(start, points))

    // Pits in a line fit any bearing alike, so the priors alone may keep every minimum off their
    // side. The fit that points straight at them is then as good as any.
    if sides.choose(candidates_of(found, points), closest_at, side, deviation) == closest_at {
      found.push(descend_at_bearing(start, points))
    }
  }

  candidates = candidates_of(found, points)
  chosen = sides.choose(candidates, closest_at, side, deviation)
  spread = direction.spread(candidates, closest_at, chosen, deviation)
  reported = found[chosen]

  points_away = sides.points_away(bearing_of(reported), side)
  model = Model.from_unknowns(reported.unknowns)
  Thinning {
    bearing: bearing_of(reported),
    bearing_error: if points_away and sides.is_one_sided(vent, samples) {
      bearing.half_turn
    } else {
      max(bearing_error(reported, closest, minima, deviation), spread)
    },
    shape: Shape { offset: thousandths(model.offset), width: thousandths(model.width) },
    misfit: (candidates[chosen].squared_error / F64(points.size)).sqrt(),
    squared_error: candidates[chosen].squared_error,
    scatter: deviation,
    model,
    scale_m,
  }
}

fn search(points: [Point], side: Bearing?) -> List<Minimum> {
  mean = points.sum(point => point.log_thickness) / F64(points.size)
  var minima = List.filled_by(start_count, i => {
    descend([tau * F64(i) / F64(start_count), mean + 1.0, 0.0, 0.0, 0.0, 0.0], points)
  })

  // A narrow plume can only be reached from close to its axis, and its pits lie along that. The
  // bearing is held until the rest has settled, or the first steps would swing it away.
  if side is some(toward) {
    narrow = [bearing.to_radians(toward), mean + 1.0, 0.0, 0.0, 0.0, -1.5]  // A width of 0.07.
    minima.push(descend(descend_at_bearing(narrow, points).unknowns, points))
  }

  // A few pits can also fit a plume that's blown far off the vent, whether it's narrow or wide.
  if points.size <= max_few_points {
    for width in [-1.5, 0.5] {  // Widths of 0.07 and 0.74, each with an offset of 0.94.
      for i in 0..start_count {
        angle = tau * (F64(i) + 0.5) / F64(start_count)
        other = descend([angle, mean + 1.0, 0.0, 0.0, 1.5, width], points)
        if not minima.any(known => repeats(other, known)) { minima.push(other) }
      }
    }
  }

  minima
}

// Whether `other` points the same way and is no better, except by where its search happened to
// stop. Keeping it would only change the last digits of a fit that's already been found.
fn repeats(other: Minimum, known: Minimum) -> Bool {
  bearing.tenths_between(bearing_of(other), bearing_of(known)) <= 1
    and other.sum_of_squares >= known.sum_of_squares - 1e-4
}

// Returns a start that's a minimum turned to the pits' side. It's also nearly centered on the vent,
// where a turn changes it least, or the search would sometimes swing straight back.
fn turned(away: Minimum, side: Bearing) -> Unknowns {
  var start = copy away.unknowns
  start[bearing_unknown] = bearing.to_radians(side)
  start[offset_unknown] = -1.0  // About an eighth of the semi-major axis.
  start
}

fn descend(start: Unknowns, points: [Point]) -> Minimum {
  least_squares.minimize(start, unknowns => residuals(unknowns, points))
}

// This keeps the start's bearing. The pits don't settle it, so its error is half a turn.
fn descend_at_bearing(start: Unknowns, points: [Point]) -> Minimum {
  least_squares.minimize(start, unknowns => {
    var held = copy unknowns
    held[bearing_unknown] = Slope(start[bearing_unknown])
    residuals(held, points)
  })
}

fn candidates_of(found: [Minimum], points: [Point]) -> List<Candidate> {
  found.map(minimum => Candidate {
    bearing: bearing_of(minimum),
    squared_error: squared_error(minimum, points),
  })
}

// The bearing and the vent thickness have no moderate value, so they get no prior.
fn residuals(unknowns: [Slope; unknown_count], points: [Point]) -> List<Slope> {
  priors = unknowns[2..].map(unknown => unknown * prior_weight)
  Model.from_unknowns(unknowns).errors(points) + priors
}

// Unlike a minimum's `sum_of_squares`, this leaves out the priors.
fn squared_error(minimum: Minimum, points: [Point]) -> F64 {
  Model.from_unknowns(minimum.unknowns).errors(points).sum(error => error * error)
}

fn bearing_of(minimum: Minimum) -> Bearing {
  bearing.from_radians(minimum.unknowns[bearing_unknown])
}

// Estimates the standard deviation of a pit's logarithm of thickness.
fn noise(total_squared_error: F64, point_count: Int) -> F64 {
  max((total_squared_error / F64(max(point_count - unknown_count, 1))).sqrt(), min_noise)
}

// The variance only describes the reported minimum's surroundings. With few pits, or a line or a
// fan of them, another bearing may fit almost as well or better, and the error has to reach it too.
fn bearing_error(reported: Minimum, closest: Minimum, minima: [Minimum], deviation: F64) -> Int {
  local = deviation * reported.variance(bearing_unknown).sqrt()
  var radians = if local < pi { local } else { pi }  // A NaN gives half a turn too.
  for rival in minima {
    if rival.sum_of_squares > closest.sum_of_squares + (2.0 * deviation).powi(2) { continue }
    turn = rival.unknowns[bearing_unknown] - reported.unknowns[bearing_unknown]
    radians = max(radians, turn.cos().acos())
  }

  bearing.tenths(radians)
}

// ## The model

// A sample, placed from the vent in units of the scale, so that the search works alike at any size.
data Point { east: F64, north: F64, log_thickness: F64 }

fn Point.new(vent: Position, scale_m: F64, sample: Sample) -> Point {
  Point {
    east: F64(sample.position.easting_m - vent.easting_m) / scale_m,
    north: F64(sample.position.northing_m - vent.northing_m) / scale_m,
    log_thickness: log_of(sample.thickness_mm),
  }
}

// It's at least a meter, since every pit may be at the vent.
fn typical_distance_m(vent: Position, samples: [Sample]) -> F64 {
  total =
    samples.map(sample => Point(vent, 1.0, sample)).sum(point => point.east.hypot(point.north))
  max(total / F64(samples.size), 1.0)
}

// `angle` is the bearing in radians. `offset` and `width` are shares of the semi-major axis.
data Model<T> { angle: T, log_vent_thickness: T, decay: T, exponent: T, offset: T, width: T }

// Any unknowns give a deposit that thins outward, with the vent inside every isopach. So the search
// needs no constraints.
fn Model.from_unknowns<T: Elementary>(unknowns: [T; unknown_count]) -> Model<T> {
  [angle, log_vent_thickness, log_decay, exponent, offset, width] = unknowns
  Model {
    angle,
    log_vent_thickness,
    decay: log_decay.exp(),
    exponent: between(0.2, 2.2, exponent),
    offset: between(0.0, 0.99, offset),
    width: between(0.02, 1.0, width),
  }
}

// Maps all numbers smoothly into a range, with zero at its middle.
fn between<T: Elementary>(low: F64, high: F64, free: T) -> T {
  (free.tanh() + 1.0) * ((high - low) / 2.0) + low
}

// Returns how far the model is from each point, in the logarithm of thickness.
fn Model.errors<T: Elementary>(self, points: [Point]) -> List<T> {
  (sin, cos) = @angle.sin_cos()
  squeeze = 1.0 - @offset * @offset
  stretch = squeeze / (@width * @width)
  points.map(point => {
    at_vent = @log_vent_thickness - point.log_thickness
    if point.east == 0.0 and point.north == 0.0 { return at_vent }  // The root has no slope here.

    along = sin * point.east + cos * point.north
    across = cos * point.east - sin * point.north

    // This solves (along - offset * a)^2 + (across / width)^2 = a^2 for the point's isopach.
    semi_major = ((along * along + stretch * across * across).sqrt() - @offset * along) / squeeze
    at_vent - @decay * (semi_major.ln() * @exponent).exp()
  })
}

fn log_of(thickness: Thickness) -> F64 { F64(thickness).ln() }

fn thousandths(share: F64) -> Int {
  (share * 1_000.0).round().to_int() else panic("a fit's shape is finite")
}
