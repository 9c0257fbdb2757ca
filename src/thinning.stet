// A deposit's fit, and what it says of the deposit's thickness. `fit` joins the parts: model.stet
// has the formula, search.stet finds the candidates, sides.stet chooses one, and uncertainty.stet
// works out its bearing's error.
import ./bearing { Bearing }
import ./ellipses { Shape }
import ./measures { Millimeters, Position, Sample, Thickness }
import ./model { Model, Point }
import ./search
import ./sides
import ./uncertainty

pub type Thinning {
  pub readonly bearing: Bearing,
  // In tenths of a degree. It's one standard error, or more if that's needed to reach a rival fit.
  // It's 1800 if nothing settles the bearing, a rival points the opposite way, or the axis points
  // away from a one-sided survey.
  pub readonly bearing_error: Int,
  pub readonly shape: Shape,
  // The root mean square of the pits' errors in the logarithm of thickness.
  pub readonly misfit: F64,
  // The sum of those errors' squares.
  pub readonly squared_error: F64,
  // One pit's likely error. It's estimated from the closest fit, which may not be this one.
  pub readonly scatter: F64,
  model: Model<F64>,
  scale_m: F64,
}

pub fn fit(vent: Position, samples: [Sample]) -> Thinning {
  require not samples.is_empty() and samples.all(sample => sample.thickness_mm > 0)

  claim last sides.choose(found, side) returned at
    and side == sides.pits_side(vent, samples)
    and at < found.candidates.size
    and result.bearing == found.candidates[at].bearing
    and uncertainty.reaches_close_rivals(result.bearing_error, found, at)

  // An axis that points away from a one-sided survey never looks sure.
  claim if sides.lie_beyond_some_line(vent, samples)
      and sides.pits_side(vent, samples) is some(toward) {
    if 900 < (result.bearing - toward).abs() < 2_700 { result.bearing_error == 1_800 }
  }

  scale_m = model.typical_distance_m(vent, samples)
  points = samples.map(sample => Point(vent, scale_m, sample))
  side = sides.pits_side(vent, samples)
  found = search.find_candidates(points, side)
  chosen = sides.choose(found, side)
  reported = found.candidates[chosen]
  fitted = Model.from_unknowns(reported.unknowns)
  Thinning {
    bearing: reported.bearing,
    bearing_error: uncertainty.bearing_error(found, chosen, side, vent, samples),
    shape: model.shape(fitted),
    misfit: (reported.squared_error / F64(points.size)).sqrt(),
    squared_error: reported.squared_error,
    scatter: found.scatter,
    model: fitted,
    scale_m,
  }
}

// Returns the logarithm of the factor by which the fit is too thick at a sample. `vent` is the one
// that it was fitted around.
pub fn Thinning.error_at(self, vent: Position, sample: Sample) -> F64 {
  require sample.thickness_mm > 0

  @model.errors([Point(vent, @scale_m, sample)])[0]
}

// Returns the fit's thickness at a position, or none if that's over 1 km.
pub fn Thinning.thickness_at(self, vent: Position, position: Position) -> Thickness? {
  // A pit of 1 mm has a logarithm of zero, so the error there is the logarithm of the fit's own
  // thickness. That leaves the model with one formula, which is the one that was fitted.
  millimeters = @error_at(vent, Sample { position, thickness_mm: 1 }).exp()
  Thickness.of(try Millimeters.from_float(millimeters, :half_even))
}

// Returns the semi-major axis of the isopach of this thickness, or none if the fit is nowhere
// thicker than that.
pub fn Thinning.semi_major_m(self, thickness: Thickness) -> F64? {
  require thickness > 0

  @scale_m * (try model.semi_major(@model, thickness))
}
