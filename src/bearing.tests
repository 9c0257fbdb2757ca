fn from_degrees(degrees: F64) -> Int { from_radians(degrees.to_radians()) }

test from_degrees {
  0.0    => 0
  90.0   => 900
  359.94 => 3_599
  359.96 => 0
  360.0  => 0
  -0.04  => 0
  -0.06  => 3_599
  -90.0  => 2_700
  765.0  => 450
}

test "every bearing survives a trip through radians" {
  for bearing in 0..3_600 { expect from_radians(to_radians(bearing)) == bearing }
}
