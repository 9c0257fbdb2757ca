const vent = Position { easting_m: 0, northing_m: 1 }

// The places are on the map.
fn samples_at(places: [(Int, Int)]) -> List<Sample> {
  places.map(((easting_m, northing_m)) => Sample {
    position: Position { easting_m, northing_m },
    thickness_mm: 1,
  })
}

test "pits on exactly opposite sides of the vent aren't one-sided, but a meter off they are" {
  west = (-20_000_000, 1)
  south = (0, -20_000_000)
  expect is_one_sided(vent, samples_at([west, south, (20_000_000, 0)]))
  expect not is_one_sided(vent, samples_at([west, south, (20_000_000, 1)]))
  expect not is_one_sided(vent, samples_at([west, south, (20_000_000, 2)]))
  expect not is_one_sided(vent, samples_at([west, (5, 1)]))
}

test "a pit at the vent is ignored, and pits may share a place or a direction" {
  expect is_one_sided(vent, samples_at([(0, 1), (3, 4), (3, 4), (0, 1), (6, 7)]))
  expect not is_one_sided(vent, samples_at([(0, 1), (3, 4), (-3, 4), (0, 0)]))
}
