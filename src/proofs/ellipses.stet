// Shows that a smaller copy of a shape lies inside a larger one.
part of ellipses

spec fn size_of(ellipse: Ellipse) -> Int { ellipse.semi_major_m.units / 1_000 }

spec fn is_scaled(ellipse: Ellipse, shape: Shape, size: Int) -> Bool {
  ellipse.center_downwind_m.units == shape.offset * size
    and ellipse.semi_major_m.units == 1_000 * size
    and ellipse.semi_minor_m.units == shape.width * size
}

// This is negative inside a circle around the origin, zero on it and positive outside.
spec fn circle_side(x: Int, y: Int, radius: Int) -> Int { x * x + y * y - radius * radius }

// `side` for a scaled shape, once the plane is stretched to make that a circle.
spec fn stretched_side(
  offset: Int,
  width: Int,
  size: Int,
  along: Int,
  across: Int,
  per: Int,
) -> Int {
  circle_side(width * (along - offset * size * per), 1_000 * across, 1_000 * width * size * per)
}

proof fn square_keeps_sign(factor: Int, value: Int) {
  require factor > 0
  claim (factor * factor * value < 0) == (value < 0)
  claim (factor * factor * value <= 0) == (value <= 0)
}

proof fn common_factor(a: Int, b: Int, width: Int, size: Int, x: Int, y: Int, per: Int) {
  require a == 1_000 * size and b == width * size
  claim x * x * b * b + y * y * a * a - a * a * b * b * per * per
    == size * size * circle_side(width * x, 1_000 * y, 1_000 * width * size * per)
}

proof fn size_factors_out(
  ellipse: Ellipse,
  offset: Int,
  width: Int,
  size: Int,
  along: Int,
  across: Int,
  per: Int,
) {
  require ellipse.center_downwind_m.units == offset * size
  require ellipse.semi_major_m.units == 1_000 * size
  require ellipse.semi_minor_m.units == width * size
  claim side(ellipse, along, across, per)
    == size * size * stretched_side(offset, width, size, along, across, per)

  common_factor(
    ellipse.semi_major_m.units,
    ellipse.semi_minor_m.units,
    width,
    size,
    along - offset * size * per,
    across,
    per,
  )
}

proof fn product_grows(a: Int, b: Int, c: Int, d: Int) {
  require 0 <= a <= b and 0 <= c <= d
  claim a * c <= b * d
}

proof fn root_grows(a: Int, b: Int) {
  require b >= 0 and a * a <= b * b
  claim a <= b
}

// The triangle inequality: adding two points adds at most their radii.
proof fn radii_add(a: Int, b: Int, r: Int, c: Int, d: Int, s: Int) {
  require r > 0 and s > 0 and circle_side(a, b, r) <= 0 and circle_side(c, d, s) < 0
  claim circle_side(a + c, b + d, r + s) < 0

  // Cauchy-Schwarz bounds the cross term, which is all that squaring the sums adds.
  prove (a * c + b * d) * (a * c + b * d) <= (a * a + b * b) * (c * c + d * d)

  product_grows(a * a + b * b, r * r, c * c + d * d, s * s)
  root_grows(a * c + b * d, r * s)
}

// Even a copy whose semi-major axis is one meter has 2 mm of room each way around the vent.
proof fn vent_has_room(offset: Int, width: Int, size: Int, further: Int, aside: Int, per: Int) {
  require 0 <= offset <= 990 and width >= 20 and size > 0 and per > 0
  require is_nudge(further, aside, per)
  claim stretched_side(offset, width, size, further, aside, per) < 0

  scale = size * per
  from_center = further - offset * scale

  // The offset's range leaves the moved vent 8 thousandths short of the ellipse's end.
  prove from_center * from_center <= 992 * 992 * scale * scale
  prove aside * aside <= 4 * scale * scale
  product_grows(width * width, width * width, from_center * from_center, 992 * 992 * scale * scale)

  // Even at the least width, which is 20, the ellipse is wide enough there.
  product_grows(400, width * width, scale * scale, scale * scale)
}

// The larger copy is the smaller one, with a copy of the difference in size around each point.
proof fn growing_keeps_point(
  offset: Int,
  width: Int,
  small: Int,
  large: Int,
  along: Int,
  across: Int,
  further: Int,
  aside: Int,
  per: Int,
) {
  require 0 <= offset <= 990 and width >= 20 and 0 < small < large and per > 0
  require is_nudge(further, aside, per)
  require stretched_side(offset, width, small, along, across, per) <= 0
  claim stretched_side(offset, width, large, along + further, across + aside, per) < 0

  growth = large - small
  vent_has_room(offset, width, growth, further, aside, per)
  radii_add(
    width * (along - offset * small * per),
    1_000 * across,
    1_000 * width * small * per,
    width * (further - offset * growth * per),
    1_000 * aside,
    1_000 * width * growth * per,
  )
}

proof fn smaller_lies_inside(inner: Ellipse, outer: Ellipse, shape: Shape) {
  require 0 < size_of(inner) < size_of(outer)
  require is_scaled(inner, shape, size_of(inner)) and is_scaled(outer, shape, size_of(outer))
  claim lies_inside(inner, outer)

  (small, large) = (size_of(inner), size_of(outer))
  Shape { offset, width } = shape
  prove every along: Int, across: Int, per: Int, further: Int, aside: Int {
    if per > 0 and is_nudge(further, aside, per) and side(inner, along, across, per) <= 0 {
      side(outer, along + further, across + aside, per) < 0
    }
  } by {
    size_factors_out(inner, offset, width, small, along, across, per)
    growing_keeps_point(offset, width, small, large, along, across, further, aside, per)
    size_factors_out(outer, offset, width, large, along + further, across + aside, per)
    square_keeps_sign(
      large,
      stretched_side(offset, width, large, along + further, across + aside, per),
    )
  }
}
