// The fits that the search found, and how far apart they point.
import ./bearing { Bearing }

// A sum of squared errors in the logarithm of thickness.
pub type SquaredError = F64 where it >= 0.0

pub data Candidate { bearing: Bearing, squared_error: SquaredError }

// Returns how far the fits that are about as good as the closest point from the chosen one, in
// tenths of a degree.
pub fn spread(found: [Candidate], closest: Size, chosen: Size, scatter: F64) -> Int {
  require closest < found.size, chosen < found.size, scatter >= 0.0

  claim 0 <= result <= 1_800
  claim reaches_rivals(result, found, closest, chosen, scatter)

  limit = found[closest].squared_error + scatter * scatter
  var widest = 0
  for fit in found {
    if fit.squared_error <= limit {
      widest = max(widest, bearing.tenths_between(fit.bearing, found[chosen].bearing))
    }
  }

  widest
}

// This error reaches from the chosen fit to the closest, and to every other that's about as good.
pub spec fn reaches_rivals(
  error: Int,
  found: [Candidate],
  closest: Int,
  chosen: Int,
  scatter: F64,
) -> Bool {
  0 <= closest < found.size and 0 <= chosen < found.size and every i, fit in found {
    if i == closest or fit.squared_error <= found[closest].squared_error + scatter * scatter {
      turn = (fit.bearing - found[chosen].bearing).abs()
      turn <= error or 3_600 - turn <= error
    }
  }
}
