// Searches for the models that minimize the squared error in the logarithm of the pits'
// thicknesses. That error can have several minima, so it descends from many starts.
import math { tau }
import extra/dual { Dual }
import ./bearing { Bearing }
import ./candidates { Candidate, Found }
import ./least_squares { Estimate }
import ./model { Model, Point, Unknowns, angle_place, unknown_count }
import ./sides

type Slope = Dual<F64, unknown_count>
type Minimum = Estimate<unknown_count>

// `side` is the pits' side.
pub fn find_candidates(points: [Point], side: Bearing?) -> Found {
  first = first_minima(points, side).map(minimum => candidate_of(minimum, points, is_retry: false))
  var found = Found(first, points.size)
  if side is some(toward) and sides.points_away(found.closest_fit().bearing, side) {
    retry_on_side(edit found, toward, points)
  }

  found
}

// ## The starts

// The search starts from this many bearings, evenly spaced.
const start_count = 8

// With up to this many pits, it also starts from more shapes. More pits seldom leave a minimum that
// only those reach, and take longer to fit.
const max_few_points = 30

// Values of the unknowns, each with the share of the semi-major axis that the model maps it to.
const narrow_width = -1.5  // 0.07
const wide_width = 0.5     // 0.74
const small_offset = -1.0  // 0.12
const large_offset = 1.5   // 0.94

// A deposit of moderate shape that's blown north. It thins by a factor of e from the vent to the
// isopach whose semi-major axis is the scale, and there it has the pits' typical thickness.
fn moderate_start(points: [Point]) -> Unknowns<F64> {
  mean = points.sum(point => point.log_thickness) / F64(points.size)
  Unknowns {
    angle: 0.0,
    log_vent_thickness: mean + 1.0,
    log_decay: 0.0,
    exponent: 0.0,
    offset: 0.0,
    width: 0.0,
  }
}

fn first_minima(points: [Point], side: Bearing?) -> List<Minimum> {
  moderate = moderate_start(points)
  var minima = List.filled_by(start_count, i => {
    descend(Unknowns { ..moderate, angle: tau * F64(i) / F64(start_count) }, points)
  })

  // A narrow plume can only be reached from close to its axis, and its pits lie along that. The
  // bearing is held until the rest has settled, or the first steps would swing it away.
  if side is some(toward) {
    narrow = Unknowns { ..moderate, angle: bearing.to_radians(toward), width: narrow_width }
    minima.push(descend(unknowns_of(descend_at_bearing(narrow, points)), points))
  }

  // A few pits can also fit a plume that's blown far off the vent, whether it's narrow or wide.
  if points.size <= max_few_points {
    for width in [narrow_width, wide_width] {
      for i in 0..start_count {
        angle = tau * (F64(i) + 0.5) / F64(start_count)
        other = descend(Unknowns { ..moderate, angle, offset: large_offset, width }, points)
        if not minima.any(known => repeats(other, known)) { minima.push(other) }
      }
    }
  }

  minima
}

// Whether `other` points the same way and is no better, except by where its search happened to
// stop. Keeping it would only change the last digits of a fit that's already been found.
fn repeats(other: Minimum, known: Minimum) -> Bool {
  bearing.tenths_between(bearing_of(other), bearing_of(known)) <= 1
    and other.sum_of_squares >= known.sum_of_squares - 1e-4
}

// The closest fit points away from the pits, so this looks harder for one that doesn't.
fn retry_on_side(edit found: Found, side: Bearing, points: [Point]) {
  // In a narrow fan, every first start can end up pointing away. This one is the closest fit,
  // turned to the pits' side. It's also nearly centered on the vent, where a turn changes it least,
  // or the search would sometimes swing straight back.
  start = Unknowns {
    ..found.closest_fit().unknowns,
    angle: bearing.to_radians(side),
    offset: small_offset,
  }

  found.candidates.push(candidate_of(descend(start, points), points, is_retry: true))
  if sides.choose(found, side) != found.closest { return }

  // Pits in a line fit any bearing alike, so the priors alone may keep every minimum off their
  // side. The fit that points straight at them is then as good as any.
  found.candidates.push(candidate_of(descend_at_bearing(start, points), points, is_retry: true))
}

// ## Descending from a start

// How hard the search is drawn to a moderate decay and shape. It's enough to keep the answer finite
// when the pits are all in one spot or one line, and too little to matter when they're spread out.
const prior_weight = 0.1

fn descend(start: Unknowns<F64>, points: [Point]) -> Minimum {
  least_squares.minimize(start.to_array(), array => residuals(Unknowns.from_array(array), points))
}

// This keeps the start's bearing. The pits don't settle it, so its error is half a turn.
fn descend_at_bearing(start: Unknowns<F64>, points: [Point]) -> Minimum {
  least_squares.minimize(start.to_array(), array => {
    residuals(Unknowns { ..Unknowns.from_array(array), angle: Slope(start.angle) }, points)
  })
}

// The bearing and the vent thickness have no moderate value, so they get no prior.
fn residuals(unknowns: Unknowns<Slope>, points: [Point]) -> List<Slope> {
  pulled = [unknowns.log_decay, unknowns.exponent, unknowns.offset, unknowns.width]
  priors = pulled.map(unknown => unknown * prior_weight)
  Model.from_unknowns(unknowns).errors(points) + priors
}

fn candidate_of(minimum: Minimum, points: [Point], is_retry: Bool) -> Candidate {
  Candidate {
    unknowns: unknowns_of(minimum),
    bearing: bearing_of(minimum),
    squared_error: squared_error(minimum, points),
    error_with_priors: minimum.sum_of_squares,
    angle_variance: minimum.variance(angle_place),
    is_retry,
  }
}

// Unlike a minimum's `sum_of_squares`, this leaves out the priors.
fn squared_error(minimum: Minimum, points: [Point]) -> F64 {
  Model.from_unknowns(unknowns_of(minimum)).errors(points).sum(error => error * error)
}

fn unknowns_of(minimum: Minimum) -> Unknowns<F64> { Unknowns.from_array(minimum.unknowns) }

fn bearing_of(minimum: Minimum) -> Bearing { bearing.from_radians(unknowns_of(minimum).angle) }
