import ./made_up { Truth, any_truth, mean_direction, sample_at, tenths_apart, vent }
import ./measures { Sample }
import ./thinning { fit }

// A slow model of the choice's inputs. It starts from 48 bearings and shapes, none of them `fit`'s,
// and also tries each shape with its bearing tied to the pits' side. It returns each fit's bearing,
// with how much its squared error exceeds the closest fit's, in squares of one pit's scatter.
pub fn rivals(samples: [Sample]) -> List<(Bearing, F64)> {
  points = samples.map(sample => Point(vent, model.typical_distance_m(vent, samples), sample))
  mean = points.sum(point => point.log_thickness) / F64(points.size)
  side = bearing.to_radians(mean_direction(samples))
  var minima = List<Minimum>()
  for (offset, width) in [(-1.0, 0.5), (-1.0, -1.0), (1.0, -1.0), (1.0, 0.5)] {
    at_side = Unknowns {
      angle: side,
      log_vent_thickness: mean + 2.0,
      log_decay: 0.7,
      exponent: 0.0,
      offset,
      width,
    }

    for hour in 0..12 {
      start = Unknowns { ..at_side, angle: tau * F64(hour) / 12.0 }.to_array()
      minima.push(
        least_squares.minimize(start, array => residuals(Unknowns.from_array(array), points))
      )
    }

    minima.push(least_squares.minimize(at_side.to_array(), array => {
      unknowns = Unknowns.from_array(array)
      residuals(unknowns, points) + [(unknowns.angle - side) * 1e4]
    }))
  }

  closest = minima.min_by(minimum => minimum.sum_of_squares) else panic("there are several")
  least = squared_error(closest, points)
  variance = max(least / F64(max(samples.size - 6, 1)), 0.04)
  minima.map(
    minimum => (
      bearing.from_radians(minimum.unknowns[angle_place]),
      (squared_error(minimum, points) - least) / variance,
    )
  )
}

// ## The first starts

// The true deposit's squared error is under 0.02, and the priors are worth under 0.2. The seeds are
// fixed, since any search can miss a fit.
test "no fit is clearly worse than the deposit that its pits came from, whatever its shape" {
  (offset, width) = (each(0.2, 0.6, 0.9, 0.97), each(0.03, 0.06, 0.12, 0.3, 0.9))
  for seed in 0..100 {
    truth = Truth { ..any_truth(seed * 36, seed), offset, width }
    samples = truth.dig(6 + seed % 10, 0.03, seed)
    expect fit(vent, samples).misfit.powi(2) * F64(samples.size) < 0.25
  }
}

// These are within 3% of a deposit that was blown to 675, and is 20 times as long as it's wide.
test "a narrow plume's axis is found, though it lies between two of the evenly spaced starts" {
  samples = [
    sample_at(-944.0, -365.0, 34.34),
    sample_at(711.0, 605.0, 81.38),
    sample_at(3_200.0, 1_471.0, 782.29),
    sample_at(3_812.0, 1_580.0, 1_034.93),
    sample_at(33_701.0, 14_782.0, 9.79),
    sample_at(-620.0, -265.0, 106.22),
    sample_at(7_434.0, 3_145.0, 509.32),
    sample_at(37_802.0, 14_752.0, 6.58),
    sample_at(-403.0, -588.0, 3.67),
    sample_at(18_576.0, 6_975.0, 40.17),
    sample_at(2_903.0, 1_279.0, 1_082.04),
    sample_at(12_314.0, 5_171.0, 255.13),
  ]
  found = fit(vent, samples)
  expect tenths_apart(found.bearing, 675) <= 5 and found.misfit < 0.03
}

// Few noisy pits in a narrow plume leave the most minima. Any search can miss one, so the seeds are
// fixed and the misses are counted.
test "with few pits, the error seldom falls short of a direction that's about as good" {
  set_time_limit(5m)
  var missed = List<Int>()
  for seed in 0..400 {
    truth = Truth { ..any_truth(seed * 9, seed), width: 0.06 + 0.03 * F64(seed % 7) }
    samples = truth.dig(6 + seed % 3, 0.8, seed)
    found = fit(vent, samples)
    falls_short = rivals(samples).any(((toward, excess)) => {
      excess <= 1.0 and tenths_apart(toward, found.bearing) > found.bearing_error + 100
    })

    if falls_short { missed.push(seed) }
  }

  expect missed.size <= 1
}

test "more starts that only find the same fit again add nothing" {
  samples = Truth { degrees: 60.0 }.dig(max_few_points, 0.2)
  points = samples.map(sample => Point(vent, model.typical_distance_m(vent, samples), sample))
  expect first_minima(points, none).size == start_count
}

// ## The retries on the pits' side

test "where the search misses a minimum on the pits' side, the axis is still on that side" {
  samples = any_truth(243, 427).dig_sector(0.0, 45.0, 13, 0.6, 427)
  expect rivals(samples).any(((toward, excess)) => toward == 229 and excess <= 1.0)

  found = fit(vent, samples)
  expect tenths_apart(found.bearing, 229) <= min(found.bearing_error, 50)
}

// Each of the evenly spaced starts slides into the fit that points upwind.
test "a fan's downwind fit is found even if it's hard to reach" {
  samples = [
    sample_at(8_295.0, 17_104.0, 83.64),
    sample_at(10_252.0, 21_094.0, 37.36),
    sample_at(301.0, 7_787.0, 299.37),
    sample_at(-53.0, 1_578.0, 1_329.54),
    sample_at(577.0, 7_433.0, 384.39),
    sample_at(6_853.0, 20_266.0, 68.61),
  ]
  found = fit(vent, samples)
  expect tenths_apart(found.bearing, 201) <= 10 and found.bearing_error >= 1_700
}

test "a fan's downwind fit is found even where the upwind one, just turned around, would swing back" {
  found = fit(vent, any_truth(0, 3_321_194_773).dig_sector(0.0, 10.0, 6, 0.03, 3_321_194_773))
  expect tenths_apart(found.bearing, 0) <= 50 and found.bearing_error >= 1_700
}

test "pits with no minimum on their side get the fit that points at them, with a wide error" {
  samples = any_truth(0, 13_172_739).dig_sector(0.0, 10.0, 6, 0.03, 13_172_739)
  found = fit(vent, samples)
  expect found.bearing == mean_direction(samples) and found.bearing_error == 1_800
}
