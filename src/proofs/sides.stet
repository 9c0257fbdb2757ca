// Shows that a survey is one-sided just when the pit that's furthest clockwise leads them all.
part of sides

spec fn rise(line: Line, offset: Offset) -> Int {
  line.east * offset.east + line.north * offset.north
}

spec fn leads_all(edge: Offset, vent: Position, samples: [Sample]) -> Bool {
  every sample in samples {
    sample.position == vent or edge.leads(Offset(vent, sample.position))
  }
}

// For any line that the pits are beyond, the edge is beyond it too, and leads them all.
spec fn is_edge(edge: Offset, vent: Position, samples: [Sample]) -> Bool {
  if edge.east == 0 and edge.north == 0 {
    return every sample in samples { sample.position == vent }
  }

  every line: Line {
    if lie_beyond(line, vent, samples) { rise(line, edge) > 0 and leads_all(edge, vent, samples) }
  }
}

// Beyond a line, two places that are in line with the vent are in the same direction from it.
proof fn leads_by_cross(line: Line, a: Offset, b: Offset) {
  require rise(line, a) > 0 and rise(line, b) > 0
  claim a.leads(b) == (a.cross(b) >= 0)

  prove a.dot(b) * rise(line, a)
    == a.dot(a) * rise(line, b) - a.cross(b) * (a.east * line.north - a.north * line.east)
}

// Beyond a line, places are in order around the vent.
proof fn lead_passes_on(line: Line, a: Offset, b: Offset, c: Offset) {
  require rise(line, a) > 0 and rise(line, b) > 0 and rise(line, c) > 0
  require not b.leads(a) and b.leads(c)
  claim a.leads(c)

  leads_by_cross(line, b, a)
  prove a.cross(c) * rise(line, b) == a.cross(b) * rise(line, c) + b.cross(c) * rise(line, a)
}

proof fn next_edge(edge: Offset, vent: Position, samples: [Sample], at: Int) {
  require 0 <= at < samples.size and is_edge(edge, vent, samples[..at])

  spec offset = Offset(vent, samples[at].position)
  spec next = if samples[at].position != vent and not edge.leads(offset) { offset } else { edge }
  claim is_edge(next, vent, samples[..at + 1])

  if samples[at].position == vent { return }
  prove every line: Line {
    if lie_beyond(line, vent, samples[..at + 1]) {
      rise(line, next) > 0 and leads_all(next, vent, samples[..at + 1])
    }
  } by {
    prove lie_beyond(line, vent, samples[..at])
    leads_by_cross(line, offset, offset)
    prove every sample in samples[..at] {
      if sample.position != vent and not edge.leads(offset) {
        offset.leads(Offset(vent, sample.position))
      }
    } by {
      lead_passes_on(line, offset, edge, Offset(vent, sample.position))
    }
  }
}

// The line through the edge, turned too little for any pit to cross it.
spec fn line_behind(edge: Offset) -> Line {
  steep = 8 * max_distance_m * max_distance_m + 1
  Line { east: edge.east - steep * edge.north, north: edge.north + steep * edge.east }
}

proof fn edge_decides(edge: Offset, vent: Position, samples: [Sample]) {
  require is_edge(edge, vent, samples)
  claim leads_all(edge, vent, samples) == lie_beyond_some_line(vent, samples)

  if leads_all(edge, vent, samples) {
    prove every sample in samples {
      if sample.position != vent { height(line_behind(edge), vent, sample.position) > 0 }
    }
  }
}
