// Nested ellipses along a dispersal axis. They're copies of one shape, scaled about the vent. The
// numbers here are exact, so rounding can't make two ellipses touch or cross.
import ./measures { max_distance_m }

part proofs/ellipses

pub type Meters = Decimal(3)

// Its major axis lies along the dispersal axis, and its center is downwind of the vent.
pub data Ellipse { center_downwind_m: Meters, semi_major_m: Meters, semi_minor_m: Meters }

// An ellipse's other two lengths, in thousandths of its semi-major axis. Their ranges keep the vent
// well inside, which is what makes the scaled copies nest with room to spare.
pub data Shape { offset: Offset, width: Width }
pub type Offset = Int where 0 <= it <= 990
pub type Width = Int where 20 <= it <= 1_000

// A semi-major axis, in whole meters.
pub type Reach = Int where 0 <= it <= max_distance_m

// This is negative inside the ellipse, zero on it and positive outside. The point is `along / per`
// millimeters downwind of the vent and `across / per` to one side, so it can be any fraction.
spec fn side(ellipse: Ellipse, along: Int, across: Int, per: Int) -> Int {
  (a, b) = (ellipse.semi_major_m.units, ellipse.semi_minor_m.units)
  from_center = along - ellipse.center_downwind_m.units * per
  from_center * from_center * b * b + across * across * a * a - a * a * b * b * per * per
}

// Every point on or in `inner` is strictly inside `outer`, even if it's first moved by up to 2 mm
// along the axis and 2 mm across it. Rounding two centers on the map moves one by under 1.5 mm
// from the other.
pub spec fn lies_inside(inner: Ellipse, outer: Ellipse) -> Bool {
  opaque
  every along: Int, across: Int, per: Int, further: Int, aside: Int {
    if per > 0 and is_nudge(further, aside, per) and side(inner, along, across, per) <= 0 {
      side(outer, along + further, across + aside, per) < 0
    }
  }
}

spec fn is_nudge(further: Int, aside: Int, per: Int) -> Bool {
  -2 * per <= further <= 2 * per and -2 * per <= aside <= 2 * per
}

pub spec fn has_shape(ellipse: Ellipse, shape: Shape) -> Bool {
  1_000 * ellipse.center_downwind_m.units == shape.offset * ellipse.semi_major_m.units
    and 1_000 * ellipse.semi_minor_m.units == shape.width * ellipse.semi_major_m.units
}

// The ellipse at `at` has this reach. Or it's larger, but only by enough to be a meter past an
// earlier one, or the vent.
pub spec fn has_reach(nested: [Ellipse?], at: Int, reach_m: Int) -> Bool {
  length = semi_major_mm(nested, at)
  length == 1_000 * reach_m
    or length > 1_000 * reach_m
      and any before in -1..at { length == semi_major_mm(nested, before) + 1_000 }
}

// It's zero where there's no ellipse.
spec fn semi_major_mm(nested: [Ellipse?], at: Int) -> Int {
  if 0 <= at < nested.size and nested[at] is some(ellipse) { ellipse.semi_major_m.units } else { 0 }
}

fn Shape.scaled(self, semi_major_m: Int) -> Ellipse {
  Ellipse {
    center_downwind_m: Meters.units(@offset * semi_major_m),
    semi_major_m: Meters.units(1_000 * semi_major_m),
    semi_minor_m: Meters.units(@width * semi_major_m),
  }
}

// Returns an ellipse for each reach that's given, from the innermost out. One that would be no
// larger than the last, as when two close thicknesses round to the same meter, is a meter larger.
pub fn nest(shape: Shape, reaches: [Reach?]) -> List<Ellipse?> {
  claim result.size == reaches.size
  claim every i in 0..reaches.size { (result[i] is none) == (reaches[i] is none) }
  claim every at in 0..reaches.size {
    if reaches[at] is some(reach_m) and result[at] is some(ellipse) {
      has_shape(ellipse, shape) and has_reach(result, at, reach_m)
    }
  }

  claim every outer_at in 0..result.size, inner_at in 0..outer_at {
    if result[inner_at] is some(inner) and result[outer_at] is some(outer) {
      lies_inside(inner, outer)
    }
  }

  var nested = List<Ellipse?>(), last_m = 0
  spec var last_at = -1
  for at, reach in reaches {
    invariant -1 <= last_at < at and semi_major_mm(nested, last_at) == 1_000 * last_m
    invariant every i in 0..at {
      if reaches[i] is some(reach_m) { has_reach(nested, i, reach_m) }
    }

    invariant nested.size == at and last_m >= 0
    invariant every i in 0..at {
      if nested[i] is some(ellipse) {
        0 < size_of(ellipse) <= last_m and is_scaled(ellipse, shape, size_of(ellipse))
      }
    }

    invariant every j in 0..at, i in 0..j {
      if nested[i] is some(inner) and nested[j] is some(outer) { size_of(inner) < size_of(outer) }
    }

    if reach is some(reach_m) {
      last_m = max(reach_m, last_m + 1)
      nested.push(shape.scaled(last_m))
      spec last_at = at
    } else {
      nested.push(none)
    }
  }

  prove every j in 0..nested.size, i in 0..j {
    if nested[i] is some(inner) and nested[j] is some(outer) { lies_inside(inner, outer) }
  } by {
    if nested[i] is some(inner) and nested[j] is some(outer) {
      smaller_lies_inside(inner, outer, shape)
    }
  }

  nested
}
