// The quantities that are measured in the field, with the ranges that they're accepted in.
import json { Json }
import sql { Row }

// Wide enough for any map grid, since it's half of the way around the Earth.
pub const max_distance_m = 20_000_000

pub type Coordinate = Int where -max_distance_m <= it <= max_distance_m

// A place on a deposit's map grid, such as its UTM zone.
pub data Position is Json, Row { easting_m: Coordinate, northing_m: Coordinate }

// In square meters. Unlike the distance, it's exact.
pub fn Position.squared_distance_to(self, other: Position) -> Int {
  (east_m, north_m) = (other.easting_m - @easting_m, other.northing_m - @northing_m)
  east_m * east_m + north_m * north_m
}

pub type Millimeters = Decimal(2)

// It's zero where a pit was dug and none of the deposit was found.
pub type Thickness = Millimeters where 0 <= it <= 1_000_000

// A pit as a fit sees it.
pub data Sample { position: Position, thickness_mm: Thickness }

// The thicknesses at which isopachs are drawn.
pub type Contours = List<Thickness>
  where it.size <= 100, "can't have more than 100 thicknesses",
    it.all(thickness => thickness > 0), "must all be above zero",
    every i in 1..it.size { it[i - 1] > it[i] }, "must be in strictly decreasing order"
