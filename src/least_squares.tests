fn is_near(value: F64, expected: F64) -> Bool { (value - expected).abs() < 1e-4 }

test "a line's fit and variances are the textbook ones" {
  points = [(0.0, 1.0), (1.0, 3.0), (2.0, 4.0), (3.0, 8.0)]
  line = minimize([0.0, 0.0], at => points.map(((x, y)) => at[0] + at[1] * x - y))
  expect is_near(line.unknowns[0], 0.7) and is_near(line.unknowns[1], 2.2)
  expect is_near(line.sum_of_squares, 1.8)
  expect is_near(line.variance(0), 0.7) and is_near(line.variance(1), 0.2)
}

test "it follows Rosenbrock's curved valley to the bottom" {
  found = minimize([-1.2, 1.0], at => [10.0 * (at[1] - at[0] * at[0]), 1.0 - at[0]])
  expect is_near(found.unknowns[0], 1.0) and is_near(found.unknowns[1], 1.0)
}

test "a step to where a residual is NaN is refused" {
  expect is_near(minimize([0.5], at => [at[0].ln() + 5.0]).unknowns[0], (-5.0).exp())
}

test "an unknown that no residual uses stays put, with a huge variance" {
  found = minimize([0.0, 7.0], at => [at[0] - 2.0])
  expect is_near(found.unknowns[0], 2.0) and found.unknowns[1] == 7.0
  expect found.variance(1) > 1e6
}
