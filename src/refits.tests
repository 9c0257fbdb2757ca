import ./deposits { RequiredPits }
import ./measures { Millimeters, Position }

const vent = Position { easting_m: 0, northing_m: 0 }

// The pits are all in one place, so a fit has their thicknesses' geometric mean there.
fn inputs_of(thicknesses: [Int], required_pits: RequiredPits = 6) -> Inputs {
  samples = thicknesses.map(mm => Sample { position: vent, thickness_mm: Millimeters(mm) })
  Inputs { deposit_id: 1, vent, required_pits, samples }
}

fn tried_in(inputs: Inputs) -> List<Int> { tried(inputs, thinning.fit(vent, inputs.samples)) }

test "no pit is tried if just the required number contribute" {
  required = each(6, 200, 250)
  expect tried_in(inputs_of(List.filled(required, 100), required)).is_empty()
  expect not tried_in(inputs_of(List.filled(required + 1, 100), required)).is_empty()
}

test "every pit is tried, up to 200" {
  count = each(7, 200)
  expect tried_in(inputs_of(List.filled(count, 100))) == List.filled_by(count, at => at)
}

test "over 200, the ten that are missed by the largest factor are tried, and the first in a tie" {
  var thicknesses = List.filled(201, 100)
  for at in 100..120 { thicknesses[at] = 300 }

  // These are missed by fewer millimeters, and by a larger and a smaller factor.
  thicknesses[200] = 10
  thicknesses[0] = 50

  // They're all as far from the vent, so the first five count as the furthest.
  expect tried_in(inputs_of(thicknesses))
    == [200] + List.filled_by(9, i => 100 + i) + [0, 1, 2, 3, 4]
}

test "over 200, the five furthest are tried too, and nothing replaces a pit that's in both groups" {
  var thicknesses = List.filled(201, 100)
  for at in 100..110 { thicknesses[at] = 1 }

  // The last four of these are all exactly 5 m out.
  var inputs = inputs_of(thicknesses)
  for (at, easting_m, northing_m) in [
    (80, 4, 2),
    (105, -6, 0),
    (150, 0, 7),
    (20, 3, 4),
    (30, -4, 3),
    (40, 0, -5),
    (50, 5, 0),
  ] {
    inputs.samples[at].position = Position { easting_m, northing_m }
  }

  expect tried_in(inputs).sorted() == [20, 30, 40] + List.filled_by(10, i => 100 + i) + [150]
}

test "each refit leaves out just its own pit" {
  inputs = inputs_of([1, 1, 1, 64, 1, 1, 1])
  expect List.filled_by(7, at => fit_without(inputs, at).thickness_at(vent, vent) else 0)
    == [2, 2, 2, 1, 2, 2, 2]
}
