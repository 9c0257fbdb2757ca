// Fits the model of how a deposit thins to its pits.
import math { tau }
import extra/dual { Dual }
import ./bearing { Bearing }
import ./candidates { Candidate, Found }
import ./ellipses { Shape }
import ./least_squares { Estimate }
import ./measures { Millimeters, Position, Sample, Thickness }
import ./model { Model, Point, Unknowns, angle_place, unknown_count }
import ./sides
import ./uncertainty

pub type Thinning {
  pub readonly bearing: Bearing,
  // In tenths of a degree. It's one standard error, or more if that's needed to reach a rival fit.
  // It's 1800 if nothing settles the bearing, a rival points the opposite way, or the axis points
  // away from a one-sided survey.
  pub readonly bearing_error: Int,
  pub readonly shape: Shape,
  // The root mean square of the pits' errors in the logarithm of thickness.
  pub readonly misfit: F64,
  // The sum of those errors' squares.
  pub readonly squared_error: F64,
  // One pit's likely error. It's estimated from the closest fit, which may not be this one.
  pub readonly scatter: F64,
  model: Model<F64>,
  scale_m: F64,
}

// Returns the logarithm of the factor by which the fit is too thick at a sample. `vent` is the one
// that it was fitted around.
pub fn Thinning.error_at(self, vent: Position, sample: Sample) -> F64 {
  require sample.thickness_mm > 0

  @model.errors([Point(vent, @scale_m, sample)])[0]
}

// Returns the fit's thickness at a position, or none if that's over 1 km.
pub fn Thinning.thickness_at(self, vent: Position, position: Position) -> Thickness? {
  // A pit of 1 mm has a logarithm of zero, so the error there is the logarithm of the fit's own
  // thickness. That leaves the model with one formula, which is the one that was fitted.
  millimeters = @error_at(vent, Sample { position, thickness_mm: 1 }).exp()
  Thickness.of(try Millimeters.from_float(millimeters, :half_even))
}

// Returns the semi-major axis of the isopach of this thickness, or none if the fit is nowhere
// thicker than that.
pub fn Thinning.semi_major_m(self, thickness: Thickness) -> F64? {
  require thickness > 0

  @scale_m * (try model.semi_major(@model, thickness))
}

type Slope = Dual<F64, unknown_count>
type Minimum = Estimate<unknown_count>

// The error can have several minima, so the search starts from this many bearings.
const start_count = 8

// With up to this many pits, it also starts from more shapes. More pits seldom leave a minimum that
// only those reach, and take longer to fit.
const max_few_points = 30

// These are unknowns, which the model maps to the shares of the semi-major axis that are given
// here.
const narrow_width = -1.5  // 0.07
const wide_width = 0.5     // 0.74
const small_offset = -1.0  // 0.12
const large_offset = 1.5   // 0.94

// How hard the search is drawn to a moderate decay and shape. It's enough to keep the answer finite
// when the pits are all in one spot or one line, and too little to matter when they're spread out.
const prior_weight = 0.1

pub fn fit(vent: Position, samples: [Sample]) -> Thinning {
  require not samples.is_empty() and samples.all(sample => sample.thickness_mm > 0)

  claim last sides.choose(found, side) returned at
    and side == sides.pits_side(vent, samples)
    and at < found.candidates.size
    and result.bearing == found.candidates[at].bearing
    and uncertainty.reaches_close_rivals(result.bearing_error, found, at)

  // An axis that points away from a one-sided survey never looks sure.
  claim if sides.lie_beyond_some_line(vent, samples)
      and sides.pits_side(vent, samples) is some(toward) {
    if 900 < (result.bearing - toward).abs() < 2_700 { result.bearing_error == 1_800 }
  }

  scale_m = model.typical_distance_m(vent, samples)
  points = samples.map(sample => Point(vent, scale_m, sample))
  side = sides.pits_side(vent, samples)
  found = find_candidates(points, side)
  chosen = sides.choose(found, side)
  reported = found.candidates[chosen]
  fitted = Model.from_unknowns(reported.unknowns)
  Thinning {
    bearing: reported.bearing,
    bearing_error: uncertainty.bearing_error(found, chosen, side, vent, samples),
    shape: model.shape(fitted),
    misfit: (reported.squared_error / F64(points.size)).sqrt(),
    squared_error: reported.squared_error,
    scatter: found.scatter,
    model: fitted,
    scale_m,
  }
}

// `side` is the pits' side.
fn find_candidates(points: [Point], side: Bearing?) -> Found {
  first = first_minima(points, side).map(minimum => candidate_of(minimum, points, is_retry: false))
  var found = Found(first, points.size)
  if side is some(toward) and sides.points_away(found.closest_fit().bearing, side) {
    retry_on_side(edit found, toward, points)
  }

  found
}

// The closest fit points away from the pits, so this looks harder for one that doesn't.
fn retry_on_side(edit found: Found, side: Bearing, points: [Point]) {
  // In a narrow fan, every first start can end up pointing away. This one is the closest fit,
  // turned to the pits' side. It's also nearly centered on the vent, where a turn changes it least,
  // or the search would sometimes swing straight back.
  start = Unknowns {
    ..found.closest_fit().unknowns,
    angle: bearing.to_radians(side),
    offset: small_offset,
  }

  found.candidates.push(candidate_of(descend(start, points), points, is_retry: true))
  if sides.choose(found, side) != found.closest { return }

  // Pits in a line fit any bearing alike, so the priors alone may keep every minimum off their
  // side. The fit that points straight at them is then as good as any.
  found.candidates.push(candidate_of(descend_at_bearing(start, points), points, is_retry: true))
}

fn first_minima(points: [Point], side: Bearing?) -> List<Minimum> {
  moderate = moderate_start(points)
  var minima = List.filled_by(start_count, i => {
    descend(Unknowns { ..moderate, angle: tau * F64(i) / F64(start_count) }, points)
  })

  // A narrow plume can only be reached from close to its axis, and its pits lie along that. The
  // bearing is held until the rest has settled, or the first steps would swing it away.
  if side is some(toward) {
    narrow = Unknowns { ..moderate, angle: bearing.to_radians(toward), width: narrow_width }
    minima.push(descend(unknowns_of(descend_at_bearing(narrow, points)), points))
  }

  // A few pits can also fit a plume that's blown far off the vent, whether it's narrow or wide.
  if points.size <= max_few_points {
    for width in [narrow_width, wide_width] {
      for i in 0..start_count {
        angle = tau * (F64(i) + 0.5) / F64(start_count)
        other = descend(Unknowns { ..moderate, angle, offset: large_offset, width }, points)
        if not minima.any(known => repeats(other, known)) { minima.push(other) }
      }
    }
  }

  minima
}

// A deposit of moderate shape that's blown north. It thins by a factor of e from the vent to the
// pits' typical distance, where it has their mean thickness.
fn moderate_start(points: [Point]) -> Unknowns<F64> {
  mean = points.sum(point => point.log_thickness) / F64(points.size)
  Unknowns {
    angle: 0.0,
    log_vent_thickness: mean + 1.0,
    log_decay: 0.0,
    exponent: 0.0,
    offset: 0.0,
    width: 0.0,
  }
}

// Whether `other` points the same way and is no better, except by where its search happened to
// stop. Keeping it would only change the last digits of a fit that's already been found.
fn repeats(other: Minimum, known: Minimum) -> Bool {
  bearing.tenths_between(bearing_of(other), bearing_of(known)) <= 1
    and other.sum_of_squares >= known.sum_of_squares - 1e-4
}

fn descend(start: Unknowns<F64>, points: [Point]) -> Minimum {
  least_squares.minimize(start.to_array(), array => residuals(Unknowns.from_array(array), points))
}

// This keeps the start's bearing. The pits don't settle it, so its error is half a turn.
fn descend_at_bearing(start: Unknowns<F64>, points: [Point]) -> Minimum {
  least_squares.minimize(start.to_array(), array => {
    residuals(Unknowns { ..Unknowns.from_array(array), angle: Slope(start.angle) }, points)
  })
}

fn candidate_of(minimum: Minimum, points: [Point], is_retry: Bool) -> Candidate {
  Candidate {
    unknowns: unknowns_of(minimum),
    bearing: bearing_of(minimum),
    squared_error: squared_error(minimum, points),
    error_with_priors: minimum.sum_of_squares,
    angle_variance: minimum.variance(angle_place),
    is_retry,
  }
}

// The bearing and the vent thickness have no moderate value, so they get no prior.
fn residuals(unknowns: Unknowns<Slope>, points: [Point]) -> List<Slope> {
  pulled = [unknowns.log_decay, unknowns.exponent, unknowns.offset, unknowns.width]
  priors = pulled.map(unknown => unknown * prior_weight)
  Model.from_unknowns(unknowns).errors(points) + priors
}

// Unlike a minimum's `sum_of_squares`, this leaves out the priors.
fn squared_error(minimum: Minimum, points: [Point]) -> F64 {
  Model.from_unknowns(unknowns_of(minimum)).errors(points).sum(error => error * error)
}

fn unknowns_of(minimum: Minimum) -> Unknowns<F64> { Unknowns.from_array(minimum.unknowns) }

fn bearing_of(minimum: Minimum) -> Bearing { bearing.from_radians(unknowns_of(minimum).angle) }
