// Which side of the vent the pits are on, and what that says of the axis. Pits in a fan on one side
// fit a wind either way about equally well. People dig where the ash fell, so their side settles
// it.
import ./bearing { Bearing }
import ./candidates { Candidate, Found }
import ./measures { Position, Sample, max_distance_m }

part proofs/sides

// Returns the direction from the vent to the pits' mean position, or none if that's the vent. The
// sums are in whole meters, so that pits which balance give exactly zero.
pub fn pits_side(vent: Position, samples: [Sample]) -> Bearing? {
  east_m = samples.sum(sample => sample.position.easting_m - vent.easting_m)
  north_m = samples.sum(sample => sample.position.northing_m - vent.northing_m)
  if east_m == 0 and north_m == 0 { return none }
  bearing.from_radians(F64(east_m).atan2(F64(north_m)))
}

// Whether an axis is more than 90 degrees from the pits' side. If they have no side, none is.
pub fn points_away(axis: Bearing, side: Bearing?) -> Bool {
  side is some(toward) and not bearing.is_within_right_angle(axis, toward)
}

// ## Choosing a fit by the side

spec fn is_on_side(candidate: Candidate, side: Bearing?) -> Bool {
  side is some(toward) and not 900 < (candidate.bearing - toward).abs() < 2_700
}

// Returns the place of the candidate to report.
pub fn choose(found: Found, side: Bearing?) -> Size {
  spec fits = found.candidates
  spec about_as_good = fits[found.closest].squared_error + found.scatter * found.scatter
  claim result < fits.size

  // If a fit on the pits' side is about as good as the closest, the axis is on their side.
  claim if any fit in fits { is_on_side(fit, side) and fit.squared_error <= about_as_good } {
    is_on_side(fits[result], side)
  }

  // Their side never wins with a fit that's clearly worse.
  claim result == found.closest or fits[result].squared_error <= about_as_good

  // The closest is only passed over if it points away, and for the best fit that doesn't.
  claim if result != found.closest {
    not is_on_side(fits[found.closest], side)
      and is_on_side(fits[result], side)
      and every fit in fits {
        if is_on_side(fit, side) { fits[result].squared_error <= fit.squared_error }
      }
  }

  var at = found.closest
  if points_away(found.closest_fit().bearing, side) {
    for i, fit in found.candidates {
      if points_away(fit.bearing, side) or not found.is_about_as_good(fit) { continue }
      if at == found.closest or fit.squared_error < found.candidates[at].squared_error { at = i }
    }
  }

  at
}

// ## One-sided surveys

// A straight line through the vent, given by a direction at right angles to it.
spec data Line { east: Int, north: Int }

// This is positive on the side of the line that its direction points to, and zero on the line.
spec fn height(line: Line, vent: Position, at: Position) -> Int {
  line.east * (at.easting_m - vent.easting_m) + line.north * (at.northing_m - vent.northing_m)
}

spec fn lie_beyond(line: Line, vent: Position, samples: [Sample]) -> Bool {
  every sample in samples {
    sample.position == vent or height(line, vent, sample.position) > 0
  }
}

// Apart from any at the vent, the pits lie strictly on one side of some line through it.
pub spec fn lie_beyond_some_line(vent: Position, samples: [Sample]) -> Bool {
  any line: Line { lie_beyond(line, vent, samples) }
}

// A place, in meters from the vent.
data Offset { east: Span, north: Span }
type Span = Int where -2 * max_distance_m <= it <= 2 * max_distance_m

fn Offset.new(vent: Position, at: Position) -> Offset {
  Offset { east: at.easting_m - vent.easting_m, north: at.northing_m - vent.northing_m }
}

// This is positive if `other` is less than half a turn counterclockwise, and zero if it's in line.
fn Offset.cross(self, other: Offset) -> Int { @east * other.north - @north * other.east }

fn Offset.dot(self, other: Offset) -> Int { @east * other.east + @north * other.north }

// Whether `other` is in the same direction, or less than half a turn counterclockwise.
fn Offset.leads(self, other: Offset) -> Bool {
  @cross(other) > 0 or @cross(other) == 0 and @dot(other) > 0
}

// If the survey is one-sided, the pit that's furthest clockwise leads them all. The arithmetic is
// in whole meters, so two pits on exactly opposite sides of the vent are never taken for one-sided.
pub fn is_one_sided(vent: Position, samples: [Sample]) -> Bool {
  claim result == lie_beyond_some_line(vent, samples)

  var edge = Offset { east: 0, north: 0 }
  for i, sample in samples {
    // If the pits so far are one-sided, the edge leads them all.
    invariant is_edge(edge, vent, samples[..i])

    offset = Offset(vent, sample.position)
    proof next_edge(edge, vent, samples, i)
    if sample.position != vent and not edge.leads(offset) { edge = offset }
  }

  proof edge_decides(edge, vent, samples)
  samples.all(sample => sample.position == vent or edge.leads(Offset(vent, sample.position)))
}
