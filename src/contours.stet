// Draws a fitted deposit's isopachs at chosen thicknesses.
import json { Json }
import ./bearing { Bearing }
import ./ellipses { Ellipse, Meters, lies_inside }
import ./extents { Extent, extents_of }
import ./measures { Contours, Position, Sample, Thickness }
import ./thinning { Thinning }

// An extrapolated contour is thicker or thinner than every pit that contributed, or reaches over
// twice as far from the vent as any. The last two kinds have no ellipse.
pub type Kind = interpolated | extrapolated | too_thick | too_wide

// An ellipse's center on the map, to the nearest millimeter.
pub data Center { easting_m: Meters, northing_m: Meters }

pub data Contour { thickness_mm: Thickness, kind: Kind, ellipse: Ellipse?, center: Center? }
pub Contour is Json { writes_null = true }

pub spec fn are_nested(contours: [Contour]) -> Bool {
  every j in 0..contours.size, i in 0..j {
    if contours[i].ellipse is some(thicker) and contours[j].ellipse is some(thinner) {
      lies_inside(thicker, thinner)
    }
  }
}

// No contour lacks an ellipse between two that have one.
pub spec fn has_no_gap(contours: [Contour]) -> Bool {
  every k in 0..contours.size, j in 0..k, i in 0..j {
    if contours[i].ellipse is not none and contours[k].ellipse is not none {
      contours[j].ellipse is not none
    }
  }
}

// The ellipse's downwind end is more than twice as far from the vent as this place is.
pub spec fn reaches_twice_past(ellipse: Ellipse, vent: Position, place: Position) -> Bool {
  end_mm = ellipse.center_downwind_m.units + ellipse.semi_major_m.units
  (east_mm, north_mm) =
    (1_000 * (place.easting_m - vent.easting_m), 1_000 * (place.northing_m - vent.northing_m))
  end_mm * end_mm > 4 * (east_mm * east_mm + north_mm * north_mm)
}

// `fitted` is the fit to these samples, around this vent.
pub fn draw(
  fitted: Thinning,
  vent: Position,
  samples: [Sample],
  chosen: Contours,
) -> List<Contour> {
  claim result.size == chosen.size
  claim every i in 0..chosen.size { result[i].thickness_mm == chosen[i] }
  claim every contour in result {
    (contour.ellipse is none) == (contour.kind is :too_thick | :too_wide)
  }

  claim are_nested(result)
  claim has_no_gap(result)

  // Each ellipse is the fit's shape at the fit's reach, and is centered on the fit's axis.
  claim every i, contour in result {
    match extents_of(fitted, chosen)[i] {
      :too_thick => contour.kind is :too_thick and contour.center is none
      :too_wide => contour.kind is :too_wide and contour.center is none
      :reaches(reach_m) => contour.ellipse is some(ellipse)
        and ellipses.has_shape(ellipse, fitted.shape)
        and ellipses.has_reach(result.map(each => each.ellipse), i, reach_m)
        and contour.center == center_of(ellipse, vent, fitted.bearing)
    }
  }

  claim every contour in result {
    if contour.ellipse is some(ellipse) {
      (contour.kind is :extrapolated)
        == ((every sample in samples { contour.thickness_mm > sample.thickness_mm })
          or (every sample in samples { contour.thickness_mm < sample.thickness_mm })
          or (every sample in samples { reaches_twice_past(ellipse, vent, sample.position) }))
    }
  }

  extents = extents_of(fitted, chosen)
  nested = ellipses.nest(fitted.shape, extents.map(extent => extent.reach()))
  List.filled_by(chosen.size, i => Contour {
    thickness_mm: chosen[i],
    kind: kind_of(
      extents[i],
      is_within(samples, chosen[i])
        and nested[i] is some(ellipse)
        and is_dug_halfway(ellipse, vent, samples),
    ),
    ellipse: nested[i],
    center: nested[i].map(ellipse => center_of(ellipse, vent, fitted.bearing)),
  })
}

table kind_of(extent: Extent, is_measured: Bool) -> Kind {
  :reaches(_) | true  => :interpolated
  :reaches(_) | false => :extrapolated
  :too_thick  | _     => :too_thick
  :too_wide   | _     => :too_wide
}

fn is_within(samples: [Sample], thickness: Thickness) -> Bool {
  samples.any(sample => sample.thickness_mm <= thickness)
    and samples.any(sample => sample.thickness_mm >= thickness)
}

// Whether some pit is at least half as far from the vent as the ellipse's downwind end.
fn is_dug_halfway(ellipse: Ellipse, vent: Position, samples: [Sample]) -> Bool {
  claim result == any sample in samples { not reaches_twice_past(ellipse, vent, sample.position) }

  end_mm = i128((ellipse.center_downwind_m + ellipse.semi_major_m).units)
  samples.any(sample => {
    end_mm * end_mm <= 2_000 * 2_000 * i128(vent.squared_distance_to(sample.position))
  })
}

// This uses the bearing as it's reported, so that the center is on the reported axis.
fn center_of(ellipse: Ellipse, vent: Position, axis: Bearing) -> Center {
  (angle, downwind_m) = (bearing.to_radians(axis), F64(ellipse.center_downwind_m))
  Center {
    easting_m: to_meters(F64(vent.easting_m) + downwind_m * angle.sin()),
    northing_m: to_meters(F64(vent.northing_m) + downwind_m * angle.cos()),
  }
}

fn to_meters(length: F64) -> Meters {
  Meters.from_float(length, :half_even) else panic("an ellipse is no larger than the Earth")
}
