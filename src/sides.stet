// Tells whether a survey is all on one side of its vent. Such pits can't show that the wind blew
// away from them, however well that fits.
import ./measures { Position }
import ./thinning { Sample }

// A straight line through the vent, given by a direction at right angles to it.
spec data Line { east: Int, north: Int }

// This is positive on the side of the line that its direction points to, and zero on the line.
spec fn height(line: Line, vent: Position, at: Position) -> Int {
  line.east * (at.easting_m - vent.easting_m) + line.north * (at.northing_m - vent.northing_m)
}

spec fn lie_beyond(line: Line, vent: Position, samples: [Sample]) -> Bool {
  every sample in samples {
    sample.position == vent or height(line, vent, sample.position) > 0
  }
}

// Apart from any at the vent, the pits lie strictly on one side of some line through it.
pub spec fn have_one_side(vent: Position, samples: [Sample]) -> Bool {
  any line: Line { lie_beyond(line, vent, samples) }
}
