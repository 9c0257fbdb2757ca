import ./sides

// Each fit is a bearing and a squared error. With a scatter of 0.5, one is about as good as the
// first, which is the closest, if its error is larger by at most 0.25.
fn settle(fits: [(Bearing, SquaredError)], side: Bearing?) -> (Int, Int) {
  found = fits.map(((toward, squared_error)) => Candidate { bearing: toward, squared_error })
  chosen = sides.choose(found, 0, side, 0.5)
  (found[chosen].bearing, spread(found, 0, chosen, 0.5))
}

test "a fit on the pits' side wins a tie, and the spread reaches the other" {
  expect settle([(1_800, 1.0), (10, 1.0)], 0) == (10, 1_790)
  expect settle([(1_800, 1.0), (10, 1.25)], 0) == (10, 1_790)
  expect settle([(1_800, 1.0), (10, 1.2501)], 0) == (1_800, 0)
  expect settle([(1_800, 1.0), (10, 1.0)], none) == (1_800, 1_790)
}

test "exactly a right angle from the pits' side is on it, across north too" {
  expect settle([(2_700, 1.0), (0, 1.0)], 0) == (2_700, 900)
  expect settle([(2_699, 1.0), (900, 1.1), (901, 1.0)], 0) == (900, 1_799)
}

test "of equal fits on the pits' side, the first is chosen" {
  expect settle([(1_800, 1.0), (100, 1.2), (3_500, 1.1), (200, 1.1)], 0) == (3_500, 1_700)
}
