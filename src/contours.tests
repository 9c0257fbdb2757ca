import math { tau }
import ./made_up { above_zero }
import ./measures { Millimeters }

const vent = Position { easting_m: 1_000, northing_m: 2_000 }

// The ends and sides of three isopachs of a deposit that was blown due east. They're 1000, 100 and
// 10 mm thick, with semi-major axes of 1, 2 and 3 km.
fn eastward_samples() -> List<Sample> {
  var samples = List<Sample>()
  for (km, hundredths) in [(1, 100_000), (2, 10_000), (3, 1_000)] {
    for (east_m, north_m) in [(1_600, 0), (-400, 0), (600, 500), (600, -500)] {
      position = Position { easting_m: 1_000 + km * east_m, northing_m: 2_000 + km * north_m }
      samples.push(Sample { position, thickness_mm: Millimeters.units(hundredths) })
    }
  }

  samples
}

fn draw_for(samples: [Sample], chosen: Contours) -> List<Contour> {
  draw(thinning.fit(vent, samples), vent, samples, chosen)
}

test "a contour runs through the pits of its thickness" {
  [Contour { ellipse: some(ellipse), center: some(center), .. }] =
    draw_for(eastward_samples(), [100]) else panic("it has an ellipse")
  expect (ellipse.semi_major_m - 2_000).abs() < 10 and (ellipse.semi_minor_m - 1_000).abs() < 10
  expect (center.easting_m - 2_200).abs() < 10 and center.northing_m == 2_000
  expect center.easting_m == ellipse.center_downwind_m + 1_000
}

test "a contour says when it's beyond what the pits measured" {
  drawn = draw_for(eastward_samples(), [50_000, 1_000.01, 1_000, 10, 9.99])
  expect drawn.map(contour => contour.kind)
    == [:too_thick, :extrapolated, :interpolated, :interpolated, :extrapolated]
  expect drawn[0].ellipse is none and drawn[0].center is none
}

test "an ellipse may reach exactly twice as far as the furthest pit, and not a millimeter more" {
  // The furthest pit is 5 m or 25,000 km from the vent.
  scale = each(1, 5_000_000)
  from = Position { easting_m: 3 * scale, northing_m: 4 * scale }
  samples = [from, Position { easting_m: 0, northing_m: 0 }].map(position => Sample {
    position,
    thickness_mm: 1,
  })

  exact = Ellipse {
    center_downwind_m: Meters(4 * scale),
    semi_major_m: Meters(6 * scale),
    semi_minor_m: 1,
  }

  expect is_dug_halfway(exact, from, samples)
  expect not is_dug_halfway(
    Ellipse { ..exact, center_downwind_m: exact.center_downwind_m + 0.001 },
    from,
    samples,
  )
}

// Walks around the inner ellipse as a map maker would, from its center and the bearing.
fn is_inside_on_map(inner: Contour, outer: Contour, axis: Bearing) -> Bool {
  (some(small), some(from), some(large), some(to)) =
    (inner.ellipse, inner.center, outer.ellipse, outer.center) else return true
  (sin, cos) = ((F64(axis) / 10.0).to_radians().sin(), (F64(axis) / 10.0).to_radians().cos())
  (east, north) = (F64(from.easting_m - to.easting_m), F64(from.northing_m - to.northing_m))
  for step in 0..360 {
    turn = tau * F64(step) / 360.0
    along = east * sin + north * cos + F64(small.semi_major_m) * turn.cos()
    across = east * cos - north * sin + F64(small.semi_minor_m) * turn.sin()
    if (along / F64(large.semi_major_m)).hypot(across / F64(large.semi_minor_m)) >= 1.0 {
      return false
    }
  }

  true
}

test "contours a hundredth of a millimeter apart don't touch on the map" {
  drawn = draw_for(eastward_samples(), [1_000.02, 1_000.01, 1_000])
  expect drawn.all(contour => contour.ellipse is not none)
  expect is_inside_on_map(drawn[0], drawn[1], 900) and is_inside_on_map(drawn[1], drawn[2], 900)
  expect not is_inside_on_map(drawn[1], drawn[0], 900)
}

type Samples = List<Sample> where 1 <= it.size <= 8

test "any pits give contours that nest on the map" (drawn: Samples, thicknesses: List<Thickness>) {
  samples = above_zero(drawn)
  var chosen =
    (thicknesses + samples.map(sample => sample.thickness_mm)).filter(mm => mm > 0).sorted()
  chosen.dedup()

  fitted = thinning.fit(vent, samples)
  contours = draw(fitted, vent, samples, chosen.first_items(100).reversed())
  expect contours.size == min(chosen.size, 100)
  for i in 1..contours.size {
    expect is_inside_on_map(contours[i - 1], contours[i], fitted.bearing)
  }
}

// The proof of nesting leaves room for each center to be a millimeter out.
test "a center is within 0.75 mm of its place on the axis, at every bearing" {
  far_vent = Position { easting_m: -20_000_000, northing_m: 20_000_000 }
  from = each(vent, far_vent)
  downwind_m: Meters = each(0, 0.99, 1_234.567, 19_800_099)
  ellipse = Ellipse { center_downwind_m: downwind_m, semi_major_m: 20_000_100, semi_minor_m: 1 }
  for axis in 0..3_600 {
    center = center_of(ellipse, from, axis)
    east = F64(center.easting_m - Meters(from.easting_m))
    north = F64(center.northing_m - Meters(from.northing_m))
    (sin, cos) = ((F64(axis) / 10.0).to_radians().sin(), (F64(axis) / 10.0).to_radians().cos())
    expect (east * sin + north * cos - F64(downwind_m)).hypot(east * cos - north * sin) < 0.000_75
  }
}

// This shape has the least room, which is under 3 mm.
test "the narrowest ellipses, a meter apart, don't touch on the map at any bearing" {
  nested = ellipses.nest(ellipses.Shape { offset: 990, width: 20 }, [1, 2])
  for axis in 0..3_600 {
    drawn = nested.map(ellipse => Contour {
      thickness_mm: 1,
      kind: :interpolated,
      ellipse,
      center: ellipse.map(known => center_of(known, vent, axis)),
    })

    expect is_inside_on_map(drawn[0], drawn[1], axis)
  }
}
