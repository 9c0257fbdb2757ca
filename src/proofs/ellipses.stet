// Shows that a smaller copy of a shape lies inside a larger one.
part of ellipses

spec fn size_of(ellipse: Ellipse) -> Int { ellipse.semi_major_m.units / 1_000 }

spec fn is_scaled(ellipse: Ellipse, shape: Shape, size: Int) -> Bool {
  ellipse.center_downwind_m.units == shape.offset * size
    and ellipse.semi_major_m.units == 1_000 * size
    and ellipse.semi_minor_m.units == shape.width * size
}

// This is negative between an ellipse's two ends, and least at its center.
spec fn past_ends(offset: Int, size: Int, along: Int, per: Int) -> Int {
  (from_center, reach) = (along - offset * size * per, 1_000 * size * per)
  from_center * from_center - reach * reach
}

// `side` for a scaled shape, divided by the square of its size.
spec fn reduced_side(width: Int, past: Int, across: Int) -> Int {
  width * width * past + 1_000_000 * across * across
}

proof fn square_keeps_sign(factor: Int, value: Int) {
  require factor > 0
  claim (factor * factor * value < 0) == (value < 0)
  claim (factor * factor * value <= 0) == (value <= 0)
}

proof fn size_factors_out(
  ellipse: Ellipse,
  offset: Int,
  width: Int,
  size: Int,
  along: Int,
  across: Int,
  per: Int,
) {
  require ellipse.center_downwind_m.units == offset * size
  require ellipse.semi_major_m.units == 1_000 * size
  require ellipse.semi_minor_m.units == width * size
  claim side(ellipse, along, across, per)
    == size * size * reduced_side(width, past_ends(offset, size, along, per), across)
}

// Both ends move outward, because the ellipse lengthens by more than its center moves.
proof fn growing_moves_ends_out(offset: Int, small: Int, large: Int, along: Int, per: Int) {
  require 0 <= offset < 1_000 and 0 < small < large and per > 0
  require past_ends(offset, small, along, per) <= 0
  claim past_ends(offset, large, along, per) < past_ends(offset, small, along, per)

  from_center = along - offset * small * per
  reach = 1_000 * small * per
  step = (large - small) * per
  prove -reach <= from_center
  moved = offset * step
  prove 0 <= moved < 1_000 * step
  prove -from_center * moved <= reach * moved
}

proof fn growing_keeps_point(
  shape: Shape,
  small: Int,
  large: Int,
  along: Int,
  across: Int,
  per: Int,
) {
  require 0 < small < large and per > 0
  require reduced_side(shape.width, past_ends(shape.offset, small, along, per), across) <= 0
  claim reduced_side(shape.width, past_ends(shape.offset, large, along, per), across) < 0

  growing_moves_ends_out(shape.offset, small, large, along, per)
}

proof fn smaller_lies_inside(inner: Ellipse, outer: Ellipse, shape: Shape) {
  require 0 < size_of(inner) < size_of(outer)
  require is_scaled(inner, shape, size_of(inner)) and is_scaled(outer, shape, size_of(outer))
  claim lies_inside(inner, outer)

  (small, large) = (size_of(inner), size_of(outer))
  prove every along: Int, across: Int, per: Int {
    if per > 0 and side(inner, along, across, per) <= 0 { side(outer, along, across, per) < 0 }
  } by {
    size_factors_out(inner, shape.offset, shape.width, small, along, across, per)
    growing_keeps_point(shape, small, large, along, across, per)
    size_factors_out(outer, shape.offset, shape.width, large, along, across, per)
    square_keeps_sign(
      large,
      reduced_side(shape.width, past_ends(shape.offset, large, along, per), across),
    )
  }
}
