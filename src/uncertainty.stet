// Works out the bearing's error. It's the widest of four angles:
//
// 1. The standard error, from how sharply the fit worsens as it's turned. That only describes the
//    fit's own surroundings, and with few pits, or a line or a fan, there may be rivals elsewhere.
// 2. The turn to each close rival, which is about as good as the closest fit. Any of those might
//    have been chosen, so they're measured just as the choice measures them: without the priors, on
//    rounded bearings, and with the retries. That's what makes this one provable.
// 3. The turn to each loose rival, which is within two scatters of the closest fit. It may be too
//    poor to be chosen, but the pits don't rule it out. These are the search's own minima, so
//    they're measured as it measures them, with the priors. A retry doesn't count, since it was
//    aimed at the pits' side and needn't be a minimum.
// 4. Half a turn, if the axis points away from a one-sided survey. Such pits can't show that the
//    wind blew away from them, however well that fits.
//
// Neither kind of rival covers the other. A close one may be a retry, or have a shape whose priors
// put it past two scatters.
import math { pi }
import ./bearing { Bearing }
import ./candidates { Candidate, Found }
import ./measures { Position, Sample }
import ./sides

// Returns the chosen fit's error, in tenths of a degree. `side` is that of these pits.
pub fn bearing_error(
  found: Found,
  chosen: Size,
  side: Bearing?,
  vent: Position,
  samples: [Sample],
) -> Int {
  require chosen < found.candidates.size

  reported = found.candidates[chosen]
  if sides.points_away(reported.bearing, side) and sides.is_one_sided(vent, samples) {
    return bearing.half_turn
  }

  to_rivals = max(turn_to_close_rivals(found, chosen), turn_to_loose_rivals(found, reported))
  max(standard_error(reported, found.scatter), to_rivals)
}

fn standard_error(reported: Candidate, scatter: F64) -> Int {
  radians = scatter * reported.angle_variance.sqrt()
  bearing.tenths(if radians < pi { radians } else { pi })  // A NaN gives half a turn too.
}

fn turn_to_close_rivals(found: Found, chosen: Size) -> Int {
  require chosen < found.candidates.size

  claim 0 <= result <= 1_800
  claim reaches_close_rivals(result, found, chosen)

  var widest = 0
  for rival in found.candidates {
    if found.is_about_as_good(rival) {
      widest = max(widest, bearing.tenths_between(rival.bearing, found.candidates[chosen].bearing))
    }
  }

  widest
}

fn turn_to_loose_rivals(found: Found, reported: Candidate) -> Int {
  limit = found.closest_fit().error_with_priors + (2.0 * found.scatter).powi(2)
  var radians = 0.0
  for rival in found.candidates {
    if rival.is_retry or rival.error_with_priors > limit { continue }
    radians = max(radians, (rival.unknowns.angle - reported.unknowns.angle).cos().acos())
  }

  bearing.tenths(radians)
}

// This error reaches from the chosen fit to the closest, and to every other that's about as good.
pub spec fn reaches_close_rivals(error: Int, found: Found, chosen: Int) -> Bool {
  (fits, closest, scatter) = (found.candidates, found.closest, found.scatter)
  0 <= closest < fits.size and 0 <= chosen < fits.size and every i, fit in fits {
    if i == closest or fit.squared_error <= fits[closest].squared_error + scatter * scatter {
      turn = (fit.bearing - fits[chosen].bearing).abs()
      turn <= error or 3_600 - turn <= error
    }
  }
}
