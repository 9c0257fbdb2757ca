// The surveys that several files of scenes use.
import ../measures { Position }

// Meters east of the vent, meters north of it, and millimeters.
pub type Measured = (Int, Int, Text)

pub const origin = Position { easting_m: 0, northing_m: 0 }

pub const usual_vent = Position { easting_m: 500_000, northing_m: 4_000_000 }

// The ends and sides of two isopachs, of a deposit that was blown due west.
pub const westward_pits: List<Measured> = [
  (-1_600, 0, "100"),
  (400, 0, "100"),
  (-600, 500, "100"),
  (-600, -500, "100"),
  (-3_200, 0, "10"),
  (800, 0, "10"),
  (-1_200, 1_000, "10"),
  (-1_200, -1_000, "10"),
]

// In a scene's first deposit, P1 to P12 have the ids 1 to 12.
pub const twelve_pits: List<Measured> = [
  (2_000, 0, "1400"),
  (-1_500, 0, "400"),
  (1_000, 2_000, "410"),
  (3_000, -3_000, "270"),
  (7_000, 1_000, "520"),
  (9_000, 4_000, "120"),
  (12_000, -2_000, "180"),
  (16_000, 3_000, "54"),
  (20_000, -5_000, "18"),
  (25_000, 0, "14"),
  (-3_000, -2_000, "31"),
  (4_000, 6_000, "25"),
]

// P6's northing has a zero too many.
pub fn mistyped_pits() -> List<Measured> {
  twelve_pits[..5] + [(9_000, 40_000, "120")] + twelve_pits[6..]
}

// These fit a deposit that was blown west slightly better than one that was blown east.
pub const eastern_fan: List<Measured> = [
  (2_000, 0, "1600"),
  (3_000, 2_000, "400"),
  (4_000, -3_000, "240"),
  (7_000, 1_000, "500"),
  (8_000, -4_000, "100"),
  (10_000, 6_000, "35"),
  (14_000, -1_000, "130"),
  (16_000, -8_000, "6.7"),
  (20_000, 4_000, "18"),
  (26_000, 0, "13"),
]

pub const mostly_upwind_pits: List<Measured> = [
  (-500, 0, "1100"),
  (-1_000, 1_000, "400"),
  (-1_500, -1_500, "180"),
  (-2_500, 0, "120"),
  (-3_000, 2_500, "24"),
  (-4_000, -1_000, "20"),
  (-500, 4_000, "37"),
  (-1_000, -5_000, "11"),
  (3_000, 0, "1100"),
]

// These cross a deposit that was blown east, and are about 25% off. They fit a west wind best.
pub const road_pits: List<Measured> = [
  (5_100, -5_800, "1.9"),
  (5_100, -4_300, "22"),
  (5_100, -4_000, "25"),
  (5_000, -3_000, "150"),
  (5_000, -2_200, "270"),
  (5_000, -300, "970"),
  (5_000, -100, "970"),
  (4_900, 4_000, "34"),
  (4_900, 4_800, "12"),
  (4_900, 6_800, "1"),
]
