import ./candidates { SquaredError }
import ./model { Unknowns }

// ## Close rivals

// Each fit is a bearing and a squared error. With a scatter of 0.5, one is about as good as the
// first, which is the closest, if its error is larger by at most 0.25. Returns the chosen bearing,
// and the turn from it to its close rivals.
fn settle(fits: [(Bearing, SquaredError)], side: Bearing?) -> (Int, Int) {
  listed = fits.map(((toward, squared_error)) => candidate_at(toward, squared_error))
  found = Found { candidates: listed, closest: 0, scatter: 0.5 }
  chosen = sides.choose(found, side)
  (listed[chosen].bearing, turn_to_close_rivals(found, chosen))
}

fn candidate_at(toward: Bearing, squared_error: SquaredError) -> Candidate {
  Candidate {
    unknowns: Unknowns { ..Unknowns.from_array([0.0; 6]), angle: bearing.to_radians(toward) },
    bearing: toward,
    squared_error,
    error_with_priors: squared_error,
    angle_variance: 0.0,
    is_retry: false,
  }
}

test "a fit on the pits' side wins a tie, and the error reaches the other" {
  expect settle([(1_800, 1.0), (10, 1.0)], 0) == (10, 1_790)
  expect settle([(1_800, 1.0), (10, 1.25)], 0) == (10, 1_790)
  expect settle([(1_800, 1.0), (10, 1.2501)], 0) == (1_800, 0)
  expect settle([(1_800, 1.0), (10, 1.0)], none) == (1_800, 1_790)
}

test "exactly a right angle from the pits' side is on it, across north too" {
  expect settle([(2_700, 1.0), (0, 1.0)], 0) == (2_700, 900)
  expect settle([(2_699, 1.0), (900, 1.1), (901, 1.0)], 0) == (900, 1_799)
}

test "of equal fits on the pits' side, the first is chosen" {
  expect settle([(1_800, 1.0), (100, 1.2), (3_500, 1.1), (200, 1.1)], 0) == (3_500, 1_700)
}

// ## Loose rivals

test "a loose rival is within two scatters of the closest with its priors, and isn't a retry" {
  (error_with_priors, is_retry, turn) = each((2.0, false, 900), (2.0001, false, 0), (2.0, true, 0))
  closest = candidate_at(0, 1.0)
  rival = Candidate { ..candidate_at(900, 1.5), error_with_priors, is_retry }
  found = Found { candidates: [closest, rival], closest: 0, scatter: 0.5 }
  expect turn_to_loose_rivals(found, closest) == turn and turn_to_close_rivals(found, 0) == 0
}
