// Chooses which way the axis points, among the fits that the search found. Pits in a fan on one
// side of the vent fit a wind either way about equally well. People dig where the ash fell, so the
// pits' side settles it.
import ./bearing { Bearing, is_within_right_angle }

// A sum of squared errors in the logarithm of thickness.
pub type SquaredError = F64 where it >= 0.0

pub data Candidate { bearing: Bearing, squared_error: SquaredError }

spec fn is_on_side(candidate: Candidate, side: Bearing?) -> Bool {
  side is some(toward) and not 900 < (candidate.bearing - toward).abs() < 2_700
}

// Returns a position in `found`, as `closest` is. `scatter` is one pit's.
pub fn choose(found: [Candidate], closest: Size, side: Bearing?, scatter: F64) -> Size {
  require closest < found.size, scatter >= 0.0

  spec about_as_good = found[closest].squared_error + scatter * scatter
  claim result < found.size

  // If a fit on the pits' side is about as good as the closest, the axis is on their side.
  claim if any fit in found { is_on_side(fit, side) and fit.squared_error <= about_as_good } {
    is_on_side(found[result], side)
  }

  // Their side never wins with a fit that's clearly worse.
  claim result == closest or found[result].squared_error <= about_as_good

  // The closest is only passed over if it points away, and for the best fit that doesn't.
  claim if result != closest {
    not is_on_side(found[closest], side)
      and is_on_side(found[result], side)
      and every fit in found {
        if is_on_side(fit, side) { found[result].squared_error <= fit.squared_error }
      }
  }

  limit = found[closest].squared_error + scatter * scatter
  var at = closest
  if side is some(toward) and not is_within_right_angle(found[closest].bearing, toward) {
    for i, fit in found {
      if not is_within_right_angle(fit.bearing, toward) or fit.squared_error > limit { continue }
      if at == closest or fit.squared_error < found[at].squared_error { at = i }
    }
  }

  at
}

// Returns how far the fits that are about as good as the closest point from the chosen one, in
// tenths of a degree.
pub fn spread(found: [Candidate], closest: Size, chosen: Size, scatter: F64) -> Int {
  require closest < found.size, chosen < found.size, scatter >= 0.0

  claim 0 <= result <= 1_800
  claim reaches_rivals(result, found, closest, chosen, scatter)

  limit = found[closest].squared_error + scatter * scatter
  var widest = 0
  for fit in found {
    if fit.squared_error <= limit {
      widest = max(widest, bearing.tenths_between(fit.bearing, found[chosen].bearing))
    }
  }

  widest
}

// This error reaches from the chosen fit to the closest, and to every other that's about as good.
pub spec fn reaches_rivals(
  error: Int,
  found: [Candidate],
  closest: Int,
  chosen: Int,
  scatter: F64,
) -> Bool {
  0 <= closest < found.size and 0 <= chosen < found.size and every i, fit in found {
    if i == closest or fit.squared_error <= found[closest].squared_error + scatter * scatter {
      turn = (fit.bearing - found[chosen].bearing).abs()
      turn <= error or 3_600 - turn <= error
    }
  }
}
