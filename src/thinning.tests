import random
import ./extents { extent_of }
import ./made_up { Truth, above_zero, any_truth, mean_direction, sample_at, tenths_apart, vent }
import ./search { rivals }

// ## Recovering a deposit

test "exact pits give back the deposit, whichever way the wind blew" {
  tenths = each(0, 225, 900, 1_573, 1_800, 2_700, 3_599)
  (offset, width, exponent) = each((0.7, 0.5, 1.0), (0.95, 0.15, 0.5), (0.3, 0.9, 1.5))
  found = fit(vent, Truth { degrees: F64(tenths) / 10.0, offset, width, exponent }.dig(30, 0.0))
  expect tenths_apart(found.bearing, tenths) <= 1 and found.misfit < 0.01
  expect (F64(found.shape.offset) - offset * 1_000.0).abs() <= 5.0
  expect (F64(found.shape.width) - width * 1_000.0).abs() <= 5.0

  // 2 m divided by e.
  expect extent_of(found, 735.76) is :reaches(reach_m) and (reach_m - 4_000).abs() <= 40
  expect extent_of(found, 2_200) is :too_thick
}

test "a pit at the vent is fitted like any other" {
  found = fit(vent, Truth { degrees: 60.0 }.dig(12, 0.0) + [sample_at(0.0, 0.0, 2_000.0)])
  expect tenths_apart(found.bearing, 600) <= 1 and found.misfit < 0.01
}

pub type Samples = List<Sample> where 1 <= it.size <= 12

test "any pits give a fit, and the same one again" (
  any_vent: Position,
  drawn: Samples,
  contour: Thickness,
) {
  samples = above_zero(drawn)
  found = fit(any_vent, samples)
  expect found.misfit >= 0.0 and 0 <= found.bearing_error <= 1_800 and found.model.decay > 0.0
  expect fit(any_vent, samples) == found
  if contour > 0 { _ = extent_of(found, contour) }
}

// ## Which way the axis points

type FanSize = Int where 6 <= it <= 15
type FanDegrees = Int where 10 <= it <= 70

// With so little noise, the true deposit is about as good as any fit could be.
test "pits in a fan downwind never give an axis that points away from them" (
  tenths: Bearing,
  degrees: FanDegrees,
  count: FanSize,
  seed: u32,
) {
  samples = any_truth(tenths, seed).dig_sector(0.0, F64(degrees), count, 0.03, seed)
  found = fit(vent, samples)
  expect tenths_apart(found.bearing, mean_direction(samples)) <= 900

  // A few pits that are nearly in a line may fit a crosswind best. Then the error has to say so.
  expect tenths_apart(found.bearing, tenths) < 900 or found.bearing_error >= 800
}

// In degrees around an isopach, from its downwind end. With no wander, the road is straight.
type RoadTurn = Int where -90 <= it <= 90
type RoadWander = Int where 0 <= it <= 5

test "pits along a road downwind never give an axis that points away from them" (
  tenths: Bearing,
  turn: RoadTurn,
  wander: RoadWander,
  count: FanSize,
  seed: u32,
) {
  arc = (F64(turn).to_radians(), F64(turn + wander).to_radians())
  samples = any_truth(tenths, seed).dig(count, 0.03, seed, arc)
  found = fit(vent, samples)
  expect tenths_apart(found.bearing, mean_direction(samples)) <= 900
  expect tenths_apart(found.bearing, tenths) < 900 or found.bearing_error >= 800
}

// Two pits well downwind settle the direction, though they may leave the exact bearing loose.
test "pits that are clear give the true direction, though most are upwind" (
  tenths: Bearing,
  seed: u32,
) {
  truth = any_truth(tenths, seed)
  upwind = truth.dig_sector(120.0, 180.0, 24, 0.1, seed)
  downwind = truth.dig_sector(0.0, 60.0, 10, 0.1, seed).sorted_by(sample => sample.thickness_mm)
  found = fit(vent, upwind + downwind[..2])
  expect tenths_apart(found.bearing, tenths) < min(900, 4 * found.bearing_error)
}

// Where a survey is dug, in degrees off the axis.
table Sector | from: F64 | to: F64 {
  narrow_fan | 0.0       | 15.0
  fan        | 0.0       | 45.0
  downwind   | 0.0       | 90.0
  all_around | 0.0       | 180.0
  upwind     | 120.0     | 180.0
}

type SurveySize = Int where 6 <= it <= 25
type NoisePercent = Int where 20 <= it <= 100

test "with noisy pits, a close call says that it's unsure, and a clear one is followed" (
  tenths: Bearing,
  sector: Sector,
  count: SurveySize,
  percent: NoisePercent,
  seed: u32,
) {
  set_time_limit(120s)
  samples =
    any_truth(tenths, seed).dig_sector(sector.from, sector.to, count, F64(percent) / 100.0, seed)
  (found, others) = (fit(vent, samples), rivals(samples))
  if others.any(((toward, excess)) => tenths_apart(toward, found.bearing) > 900 and excess <= 1.0) {
    expect found.bearing_error >= 800
  }

  // Some fit that's near the reported direction is within two scatters of the closest.
  expect others.any(
    ((toward, excess)) => tenths_apart(toward, found.bearing) <= 900 and excess <= 4.0
  )
}

// The seeds are fixed, since any search can miss a fit.
test "with noisy pits, the axis is on their side whenever a fit there is about as good" {
  (sector, noise) = (each(Sector.all), each(0.3, 0.6))
  for seed in 0..12 {
    samples = any_truth(seed * 300, seed).dig_sector(sector.from, sector.to, 6 + seed, noise, seed)
    side = mean_direction(samples)
    is_possible =
      rivals(samples).any(((toward, excess)) => tenths_apart(toward, side) <= 900 and excess <= 1.0)
    expect (tenths_apart(fit(vent, samples).bearing, side) <= 900) == is_possible
  }
}

fn noisy_and_mostly_upwind(tenths: Bearing, seed: Int) -> List<Sample> {
  truth = any_truth(tenths, seed)
  downwind = truth.dig_sector(0.0, 60.0, 12, 0.6, seed).sorted_by(sample => sample.thickness_mm)
  truth.dig_sector(120.0, 180.0, 24, 0.6, seed) + downwind[..6]
}

test "noisy pits that are mostly upwind give the true direction, unless the other fits too" (
  tenths: Bearing,
  seed: u32,
) {
  samples = noisy_and_mostly_upwind(tenths, seed)
  found = fit(vent, samples)
  expect tenths_apart(found.bearing, tenths) < 900
    or rivals(samples)
      .any(((toward, excess)) => tenths_apart(toward, tenths) >= 900 and excess <= 1.0)
}

test "noise can leave a mostly upwind survey unclear, and then its side wins, with a wide error" {
  found = fit(vent, noisy_and_mostly_upwind(0, 3_721_311_392))
  expect found.bearing == 1_823 and found.bearing_error == 1_781
}

// A grid of pits around the vent, in a deposit that's long from north to south. The larger `lean`
// is, the more they favor a wind to the south. The pit at the vent is moved by `nudge_m`, east and
// north, which alone decides the pits' side.
fn leaning_grid(lean: F64, nudge_m: (F64, F64)) -> List<Sample> {
  var samples: List<Sample> = [sample_at(nudge_m.0, nudge_m.1, 2_000.0)]
  for east_m in [-1_000.0, 0.0, 1_000.0] {
    for north_m in [-4_000.0, -2_000.0, 2_000.0, 4_000.0] {
      fall = (north_m.hypot(2.0 * east_m) + lean * north_m) / 2_000.0
      samples.push(sample_at(east_m, north_m, 2_000.0 * (-fall).exp()))
    }
  }

  samples
}

test "the pits' side wins only while its fit is within one pit's scatter of the closest" {
  // The grid's scatter is the least allowed, whose square is 0.04. A wind to the north adds 0.036
  // to the squared error at the first lean, and 0.042 at the second.
  expect fit(vent, leaning_grid(0.025, (0.0, 1.0))).bearing == 0
  expect fit(vent, leaning_grid(0.028, (0.0, 1.0))).bearing == 1_800

  // With these the square is 0.107, and the north adds 0.098 and 0.114.
  scattered = [sample_at(0.0, 0.0, 4_000.0), sample_at(0.0, 0.0, 1_000.0)]
  expect fit(vent, leaning_grid(0.05, (0.0, 1.0)) + scattered).bearing == 0
  expect fit(vent, leaning_grid(0.055, (0.0, 1.0)) + scattered).bearing == 1_800
}

test "the closest fit stays unless it's more than a right angle from the pits' side" {
  (nudge_m, tenths) = each(
    ((0.0, 0.0), 1_800),  // The mean position is the vent.
    ((0.0, -1.0), 1_800),
    ((1.0, 0.0), 1_800),
    ((-1.0, 0.0), 1_800),
    ((100.0, 1.0), 0),
    ((-100.0, 1.0), 0),
  )
  found = fit(vent, leaning_grid(0.01, nudge_m))
  expect tenths_apart(found.bearing, tenths) <= 1 and found.bearing_error >= 1_799
}

test "of several fits on the pits' side, the closest is reported" {
  // The closest of all has a bearing of 3515, and one of 825 is about as good too.
  samples = [
    sample_at(2_937.0, -6_672.0, 392.12),
    sample_at(3_076.0, -21_640.0, 17.58),
    sample_at(407.0, -398.0, 1_740.72),
    sample_at(592.0, -955.0, 1_584.15),
    sample_at(-3_024.0, -6_312.0, 289.41),
    sample_at(1_214.0, -2_497.0, 1_122.94),
  ]
  found = fit(vent, samples)
  expect found.bearing == 1_760 and found.bearing_error == tenths_apart(1_760, 3_515)
}

test "fits on the pits' side are ranked by the pits' errors, without the priors" {
  // With the priors, a crosswind of 910 would beat the true direction.
  samples = any_truth(0, 1).dig_sector(0.0, 11.0, 6, 0.03, 1)
  expect tenths_apart(fit(vent, samples).bearing, 0) <= 50
}

// ## The bearing's error

test "with noisy pits, the bearing's error says how far off it usually is" {
  var within_one = 0
  for seed in 0..40 {
    found = fit(vent, Truth { degrees: F64(seed * 9) }.dig(40, 0.4, seed))
    off = tenths_apart(found.bearing, seed * 90)
    expect off <= 4 * found.bearing_error and found.bearing_error < 50
    if off <= found.bearing_error { within_one += 1 }
  }

  expect 20 <= within_one <= 34  // It would be 27 on average.
}

test "pits that can't show a direction give a bearing with a wide error" {
  samples = each(
    List.filled_by(6, i => sample_at(0.0, 0.0, F64(i + 1))),
    List.filled_by(6, i => sample_at(900.0, 400.0, F64(i + 1))),
    List.filled_by(6, i => sample_at(F64(i + 1) * 900.0, F64(i + 1) * 400.0, 100.0 / F64(i + 1))),
    Truth { degrees: 0.0, offset: 0.0, width: 1.0 }.dig(30, 0.0),
  )
  expect fit(vent, samples).bearing_error >= 450
}

// A thin enough ellipse can fit the scatter along a road, and may even point upwind.
test "noisy pits along one line never give a confident bearing" {
  var rng = random.new(each(0..12))
  samples = List.filled_by(10, i => {
    steps = F64(i + 1)
    north_m = steps * 400.0 + rng.float() * 50.0
    sample_at(steps * 900.0, north_m, 1_500.0 * (0.6 * rng.float() - 0.4 * steps).exp())
  })

  expect fit(vent, samples).bearing_error >= 450
}

test "two pits close to the vent don't settle an upwind survey, and the error says so" {
  (truth, seed) = (any_truth(0, 1_023_400_004), 1_023_400_004)
  upwind = truth.dig_sector(120.0, 180.0, 24, 0.1, seed)
  found = fit(vent, upwind + truth.dig_sector(0.0, 60.0, 2, 0.1, seed))
  expect tenths_apart(found.bearing, 1_800) <= 10 and found.bearing_error >= 1_700
}

test "a survey that's dug only upwind keeps the direction that it shows, but is unsure" {
  found = fit(
    vent,
    Truth { degrees: 60.0 }.dig_sector(100.0, 180.0, 400, 0.0, 1) + [sample_at(0.0, 0.0, 2_000.0)],
  )
  expect tenths_apart(found.bearing, 600) <= 1 and found.bearing_error == 1_800
}

test "a one-sided survey can still be sure of an axis that's on its side" {
  found = fit(
    vent,
    Truth { degrees: 60.0 }.dig_sector(0.0, 85.0, 400, 0.0, 1) + [sample_at(0.0, 0.0, 2_000.0)],
  )
  expect tenths_apart(found.bearing, 600) <= 1 and found.bearing_error < 50
}

// ## Thicknesses, errors and the scatter

// By default it's 1000.005 mm thick at the vent, and e times thinner, or 367.881 mm, at 20,000 km.
pub fn wide_deposit(exponent: F64 = 1.0, vent_mm: F64 = 1_000.005) -> Thinning {
  found = fit(vent, [sample_at(0.0, 0.0, 1.0)])
  wide = Model { ..found.model, log_vent_thickness: vent_mm.ln(), decay: 1.0, exponent }
  Thinning { ..found, model: wide, scale_m: 20_000_000.0 }
}

test "a fit has the true deposit's thickness between its pits, and at the vent" {
  truth = Truth { degrees: each(20.0, 250.0), exponent: 0.7 }
  at_vent = sample_at(0.0, 0.0, 2_000.0)
  found = fit(vent, truth.dig(30, 0.0) + [at_vent])
  for sample in truth.dig(30, 0.0, seed: 2) + [at_vent] {
    expect found.thickness_at(vent, sample.position) is some(fitted_mm)
      and (F64(fitted_mm) / F64(sample.thickness_mm) - 1.0).abs() < 0.01
  }

  expect found.thickness_at(vent, Position { easting_m: -20_000_000, northing_m: 0 }) == 0
}

test "a fit's thickness is rounded to two places, and ends at 1 km" {
  expect wide_deposit(vent_mm: 12.346).thickness_at(vent, vent) == 12.35
  expect wide_deposit(vent_mm: 1_000_000.004).thickness_at(vent, vent) == 1_000_000
  expect wide_deposit(vent_mm: each(1_000_000.01, 1e300)).thickness_at(vent, vent) is none
}

test "a fit's squared error is that of its errors at its own pits" (
  any_vent: Position,
  drawn: Samples,
) {
  samples = above_zero(drawn)
  found = fit(any_vent, samples)
  errors = samples.map(sample => found.error_at(any_vent, sample))
  expect found.squared_error == errors.sum(error => error * error) and found.scatter >= 0.2
}

test "the scatter allows for the six unknowns" {
  found = fit(vent, Truth { degrees: 60.0 }.dig(31, 1.0))
  expect (found.scatter - found.squared_error.sqrt() / 5.0).abs() < 1e-9
}
