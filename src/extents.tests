import ./made_up { Truth, above_zero, vent }
import ./measures { Position, Sample }
import ./thinning { Samples, fit, wide_deposit }

test "isopachs end at the vent's thickness, and at 20,000 km" {
  found = wide_deposit()
  expect extent_of(found, 1_000.01) is :too_thick and extent_of(found, 1_000) == :reaches(100)
  expect extent_of(found, 367.89) == :reaches(19_999_526) and extent_of(found, 367.88) is :too_wide
}

test "a deposit that doesn't thin has no room on Earth for a thin isopach" {
  flat = Truth { degrees: 0.0 }.dig(30, 0.0).map(sample => Sample { ..sample, thickness_mm: 50 })
  expect extent_of(fit(vent, flat), 0.01) is :too_wide
}

test "a contour's extent doesn't depend on which others are chosen" (
  any_vent: Position,
  drawn: Samples,
) {
  samples = above_zero(drawn, least: 0.02)
  found = fit(any_vent, samples)
  for sample in samples {
    chosen: Contours = [sample.thickness_mm, sample.thickness_mm - 0.01]
    expect extents_of(found, chosen) == chosen.map(thickness => extent_of(found, thickness))
  }
}

test "a formula that's out of order still leaves no gap among the extents" {
  // With this exponent, the thinner an isopach is, the less far it reaches.
  found = wide_deposit(exponent: -1.0)
  expect extent_of(found, 500) is :too_wide and extent_of(found, 100) is :reaches(_)
  expect extents_of(found, [2_000, 500, 100]) == [:too_thick, :too_wide, :too_wide]
}
