// How far a fitted deposit's isopachs reach, or why one can't be drawn.
import ./ellipses { Reach }
import ./measures { Contours, Thickness, max_distance_m }
import ./thinning { Thinning }

pub type Extent = reaches(Reach) | too_thick | too_wide

pub fn Extent.reach(self) -> Reach? {
  if self is :reaches(reach) { reach } else { none }
}

// The order that the cases come in, as a deposit thins.
pub table rank(extent: Extent) -> Int {
  :too_thick  => 0
  :reaches(_) => 1
  :too_wide   => 2
}

// Returns each contour's extent. The formula puts them in order, but that rests on how `ln` and
// `pow` round, so one that would fall back to an earlier case repeats the last instead.
pub fn extents_of(fitted: Thinning, chosen: Contours) -> List<Extent> {
  claim result.size == chosen.size
  claim every j in 0..result.size, i in 0..j { rank(result[i]) <= rank(result[j]) }
  claim every i in 0..result.size {
    own = extent_of(fitted, chosen[i])
    result[i] == if i > 0 and rank(own) < rank(result[i - 1]) { result[i - 1] } else { own }
  }

  var extents = chosen.map(thickness => extent_of(fitted, thickness))
  for i in 1..extents.size {
    if rank(extents[i]) < rank(extents[i - 1]) { extents[i] = extents[i - 1] }
  }

  extents
}

// Returns how far the isopach of this thickness reaches, or why there's none.
pub fn extent_of(fitted: Thinning, thickness: Thickness) -> Extent {
  require thickness > 0

  reach_m = fitted.semi_major_m(thickness) else return :too_thick
  :reaches(reach_m.round().to_int(low: 0, high: max_distance_m) else return :too_wide)
}
