// Nonlinear least squares by the Levenberg-Marquardt method, with exact gradients from dual
// numbers.
import extra/dual { Dual }

type Matrix<n> = [[F64; n]; n]

// A value for each of n unknowns, and how the sum of the squared residuals behaves around them.
pub type Estimate<n> {
  pub readonly unknowns: [F64; n],
  pub readonly sum_of_squares: F64,
  // For the residuals r and their Jacobian J, these are -J'r and J'J.
  descent: [F64; n],
  curvature: Matrix<n>,
}

const max_steps = 200
const min_damping = 1e-9
const max_damping = 1e9

// A step that gains less than this share of the sum is the last.
const tolerance = 1e-9

// Returns the nearest minimum downhill from `start`, or the best estimate after `max_steps`.
pub fn minimize<n>(
  start: [F64; n],
  residuals: fn([Dual<F64, n>; n]) -> List<Dual<F64, n>>,
) -> Estimate<n> {
  var best = estimate_at(start, residuals(Dual.variables(start))), damping = 1.0
  for _ in 0..max_steps {
    var moved = solve_damped(best.curvature, damping, best.descent)
    for i in 0..n { moved[i] += best.unknowns[i] }

    // A step that overflows has a NaN sum, which is refused like any other that's no better.
    next = estimate_at(moved, residuals(Dual.variables(moved)))
    if next.sum_of_squares < best.sum_of_squares {
      is_settled = next.sum_of_squares > best.sum_of_squares * (1.0 - tolerance)
      best = next
      if is_settled { break }
      damping = max(damping / 5.0, min_damping)
    } else {
      damping *= 5.0
      if damping > max_damping { break }
    }
  }

  best
}

// Returns the variance of one unknown, if each residual's is 1. It's huge, or NaN, for an unknown
// that the residuals don't settle.
pub fn Estimate.variance<n>(self, unknown: Int) -> F64 {
  var unit = [0.0; n]
  unit[unknown] = 1.0
  solve_damped(@curvature, min_damping, unit)[unknown]
}

fn estimate_at<n>(unknowns: [F64; n], residuals: [Dual<F64, n>]) -> Estimate<n> {
  var sum_of_squares = 0.0, descent = [0.0; n], curvature = [[0.0; n]; n]
  for residual in residuals {
    sum_of_squares += residual.v * residual.v
    for i in 0..n {
      descent[i] -= residual.d[i] * residual.v
      for j in 0..n { curvature[i][j] += residual.d[i] * residual.d[j] }
    }
  }

  Estimate { unknowns, sum_of_squares, descent, curvature }
}

// Solves (matrix + damping * I) x = target by Cholesky's method. The result has NaNs if rounding
// leaves that sum short of positive definite.
fn solve_damped<n>(matrix: Matrix<n>, damping: F64, target: [F64; n]) -> [F64; n] {
  var lower = [[0.0; n]; n]
  for i in 0..n {
    for j in 0..=i {
      var rest = matrix[i][j]
      for k in 0..j { rest -= lower[i][k] * lower[j][k] }
      lower[i][j] = if i == j { (rest + damping).sqrt() } else { rest / lower[j][j] }
    }
  }

  var x = target
  for i in 0..n {
    for k in 0..i { x[i] -= lower[i][k] * x[k] }
    x[i] /= lower[i][i]
  }

  for i in reverse 0..n {
    for k in i + 1..n { x[i] -= lower[k][i] * x[k] }
    x[i] /= lower[i][i]
  }

  x
}
