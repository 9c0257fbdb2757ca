// Tells whether a survey is all on one side of its vent. Such pits can't show that the wind blew
// away from them, however well that fits.
import ./measures { Position, max_distance_m }
import ./thinning { Sample }

part proofs/sides

// A straight line through the vent, given by a direction at right angles to it.
spec data Line { east: Int, north: Int }

// This is positive on the side of the line that its direction points to, and zero on the line.
spec fn height(line: Line, vent: Position, at: Position) -> Int {
  line.east * (at.easting_m - vent.easting_m) + line.north * (at.northing_m - vent.northing_m)
}

spec fn lie_beyond(line: Line, vent: Position, samples: [Sample]) -> Bool {
  every sample in samples {
    sample.position == vent or height(line, vent, sample.position) > 0
  }
}

// Apart from any at the vent, the pits lie strictly on one side of some line through it.
pub spec fn have_one_side(vent: Position, samples: [Sample]) -> Bool {
  any line: Line { lie_beyond(line, vent, samples) }
}

// A place, in meters from the vent.
data Offset { east: Span, north: Span }
type Span = Int where -2 * max_distance_m <= it <= 2 * max_distance_m

fn Offset.new(vent: Position, at: Position) -> Offset {
  Offset { east: at.easting_m - vent.easting_m, north: at.northing_m - vent.northing_m }
}

// This is positive if `other` is less than half a turn counterclockwise, and zero if it's in line.
fn Offset.cross(self, other: Offset) -> Int { @east * other.north - @north * other.east }

fn Offset.dot(self, other: Offset) -> Int { @east * other.east + @north * other.north }

// Whether `other` is in the same direction, or less than half a turn counterclockwise.
fn Offset.leads(self, other: Offset) -> Bool {
  @cross(other) > 0 or @cross(other) == 0 and @dot(other) > 0
}

// If the pits have one side, the one that's furthest clockwise leads them all. The arithmetic is in
// whole meters, so two pits on exactly opposite sides of the vent are never taken for one side.
pub fn is_one_sided(vent: Position, samples: [Sample]) -> Bool {
  claim result == have_one_side(vent, samples)

  var edge = Offset { east: 0, north: 0 }
  for i, sample in samples {
    // If the pits so far have one side, the edge leads them all.
    invariant is_edge(edge, vent, samples[..i])

    offset = Offset(vent, sample.position)
    proof next_edge(edge, vent, samples, i)
    if sample.position != vent and not edge.leads(offset) { edge = offset }
  }

  proof edge_decides(edge, vent, samples)
  samples.all(sample => sample.position == vent or edge.leads(Offset(vent, sample.position)))
}
