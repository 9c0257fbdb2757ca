// The fits that the search found. sides.stet chooses one of them, and the rest widen its error.
import ./bearing { Bearing }
import ./model { Unknowns, unknown_count }

// A sum of squared errors in the logarithm of thickness.
pub type SquaredError = F64 where it >= 0.0

pub data Candidate {
  unknowns: Unknowns<F64>,
  bearing: Bearing,
  // This is of the pits alone, so it says which fit the evidence favors.
  squared_error: SquaredError,
  // This adds the pull toward a moderate shape. It's what the search minimizes.
  error_with_priors: F64,
  // In square radians, if one pit's scatter were 1. It's huge or NaN if nothing settles the angle.
  angle_variance: F64,
  // Whether it was only looked for because the closest fit points away from the pits.
  is_retry: Bool,
}

pub data Found {
  candidates: List<Candidate>,
  // The place of the one with the least `error_with_priors`, apart from the retries. They're judged
  // against it, so they never take its place.
  closest: Size,
  // One pit's likely error in the logarithm of thickness, as the closest fit has it.
  scatter: F64,
} where closest < candidates.size and scatter >= 0.0

// A few pits can fit well by luck, so each is taken to be at least 20% off.
const min_scatter = 0.2

// `candidates` has no retries yet.
pub fn Found.new(take candidates: List<Candidate>, pit_count: Int) -> Found {
  closest =
    candidates.find_min_by(fit => fit.error_with_priors) else panic("there are several starts")
  spare_pits = max(pit_count - unknown_count, 1)
  scatter = max((candidates[closest].squared_error / F64(spare_pits)).sqrt(), min_scatter)
  Found { candidates, closest, scatter }
}

pub fn Found.closest_fit(self) -> read Candidate { @candidates[@closest] }

pub fn Found.is_about_as_good(self, fit: Candidate) -> Bool {
  fit.squared_error <= @closest_fit().squared_error + @scatter * @scatter
}
