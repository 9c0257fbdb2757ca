import server/row_ids { Id }
import ./access { Pits }

const vent = Position { easting_m: 0, northing_m: 0 }

fn pit_of(thickness_mm: Thickness, aside_reason: Text? = none) -> SavedPit {
  SavedPit { id: Id<Pits>(1), label: "P1", position: vent, thickness_mm, aside_reason }
}

test "a score has to be over 4.0 to be suspect" {
  expect not is_suspect(pit_of(5), 4.0, 900, thinnest: 5)
  expect is_suspect(pit_of(5), 4.1, 5, thinnest: 5)
  expect not is_suspect(pit_of(5), none, none, thinnest: 5)
}

test "a pit of zero is suspect where the fit has more than the thinnest pit, even over 1 km" {
  expect not is_suspect(pit_of(0), none, 5, thinnest: 5)
  expect is_suspect(pit_of(0), none, 5.01, thinnest: 5)
  expect is_suspect(pit_of(0), none, none, thinnest: 1_000_000)
  expect not is_suspect(pit_of(0, "Eroded"), none, none, thinnest: 5)
}

fn fit_to(thicknesses: [Thickness]) -> Thinning {
  thinning.fit(vent, thicknesses.map(thickness_mm => Sample { position: vent, thickness_mm }))
}

test "a score is the root of the fall in scatters, or 0 if there's no fall" {
  // The squared error is 6/7 of ln(64) squared, or 14.83, and the scatter without it is the least.
  (odd, even) = (fit_to([1, 1, 1, 64, 1, 1, 1]), fit_to([1, 1, 1, 1, 1, 1]))
  expect score_of(odd, even) == 19.3 and score_of(even, odd) == 0
}
