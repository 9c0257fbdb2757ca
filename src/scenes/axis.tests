// Which way the axis points, and how sure it is.
import keys { KeyChecks }
import server/scenarios { wait }
import ../measures { Position }
import ./helpers {
  add_survey, admin, column, has_bearing, have_same_numbers, is_near, pit_json, set_aside, trial_of,
  with_server,
}
import ./surveys { Measured, eastern_fan, mostly_upwind_pits, origin, road_pits, usual_vent }

with scenarios
with Keys, KeyChecks = helpers.secrets()

// ## The pits' side

test "a fan of pits gets the axis and the ellipses on its own side, with a wide error" {
  northern_fan = eastern_fan.map(((east_m, north_m, thickness)) => (-north_m, east_m, thickness))
  (measured, vent, tenths) = each((eastern_fan, origin, 901), (northern_fan, usual_vent, 1))
  with_server(() => {
    fits = admin().get("{add_survey(measured, vent)}/fits")
    expect has_bearing(fits, tenths) and fits.int_at("axis.bearing_error_tenths") >= 1_700
    expect fits.json_at("misfit") == "0.114"
    expect is_near(fits, "contours.1.ellipse.center_downwind_m", 4_980.0)
    expect is_near(fits, "contours.1.ellipse.semi_major_m", 22_590.0)
      and is_near(fits, "contours.1.ellipse.semi_minor_m", 8_180.0)
  })
}

test "a fan with other thicknesses also gets the axis on its own side, with a wide error" {
  thicknesses: List<Text> = ["1700", "700", "270", "400", "100", "36", "100", "5.9", "24", "13"]
  measured = List.filled_by(10, i => (eastern_fan[i].0, eastern_fan[i].1, thicknesses[i]))
  with_server(() => {
    fits = admin().get("{add_survey(measured)}/fits")
    expect has_bearing(fits, 882) and fits.int_at("axis.bearing_error_tenths") >= 1_700
    expect fits.json_at("misfit") == "0.091"
  })
}

test "pits along one line from the vent get the axis on their side, with a wide error" {
  // The thickness halves with each kilometer east, so it's 10 mm at 7 km.
  measured: List<Measured> = List.filled_by(6, i => (1_000 * (i + 1), 0, "{640 >> i}"))
  with_server(() => {
    fits = admin().get("{add_survey(measured)}/fits")
    expect fits.int_at("axis.bearing_tenths") == 900
    expect fits.int_at("axis.bearing_error_tenths") >= 1_700
    expect fits.json_at("contours.1.ellipse.center_downwind_m").to_float() is some(center_m)
      and is_near(fits, "contours.1.ellipse.semi_major_m", 7_000.0 - center_m)
  })
}

test "pits of zero don't move the pits' side" {
  with_server(() => {
    deposit = add_survey(eastern_fan)
    before = admin().get("{deposit}/fits")
    expect has_bearing(before, 901) and before.int_at("contributing_pits.size") == 10

    // The last one would pull the mean of all the pits west of the vent.
    for east_m in [-15_000, -25_000, -200_000] {
      wait(1m)
      bare = pit_json("bare {east_m}", east_m, 0, "0", origin)
      expect admin().post("{deposit}/pits", bare).status() == 201
      expect admin().get("{deposit}/fits").body == before.body
    }
  })
}

test "a pit that's aside doesn't move the pits' side" {
  with_server(() => {
    // It would pull the mean of all the pits west of the vent.
    deposit = add_survey(eastern_fan + [(-200_000, 0, "1")])
    expect set_aside("{deposit}/pits/11").status() == 200
    expect has_bearing(admin().get("{deposit}/fits"), 901)
  })
}

// ## Pits that show the direction

test "a pit with deposit on the vent's other side settles a fan's direction" {
  with_server(() => {
    fits = admin().get("{add_survey(eastern_fan + [(-3_000, 0, "70")])}/fits")
    expect has_bearing(fits, 900) and fits.int_at("axis.bearing_error_tenths") == 10
    expect is_near(fits, "contours.1.ellipse.semi_major_m", 16_016.0)
  })
}

test "pits that are mostly upwind, but clear, give the direction that they show" {
  with_server(() => {
    fits = admin().get("{add_survey(mostly_upwind_pits)}/fits")
    expect has_bearing(fits, 896) and fits.int_at("axis.bearing_error_tenths") == 53
  })
}

// ## The bearing's error

test "with seven pits, the error reaches another direction that fits as well" {
  measured: List<Measured> = [
    (102, 324, "3012.65"),
    (404, -1_960, "1241.95"),
    (2_415, -6_683, "16"),
    (37, 153, "1507.56"),
    (-587, 5_057, "259.9"),
    (-4_105, 14_700, "15.94"),
    (-4_213, 18_288, "1.08"),
  ]
  with_server(() => {
    fits = admin().get("{add_survey(measured)}/fits")
    expect has_bearing(fits, 3_447) and fits.json_at("misfit") == "0.225"
    expect fits.int_at("axis.bearing_error_tenths") >= 835  // The other is at 2606.
  })
}

test "the error also reaches a direction that fits somewhat worse than about as good" {
  measured: List<Measured> = [
    (8_600, 6_200, "48"),
    (1_600, -3_300, "190"),
    (900, -2_600, "260"),
    (1_200, -1_600, "990"),
    (2_300, -1_000, "930"),
    (6_300, 5_100, "82"),
    (200, 600, "1200"),
  ]
  with_server(() => {
    // The other is at 2632, and is worse by about 2.5 times the scatter's square.
    fits = admin().get("{add_survey(measured)}/fits")
    expect fits.json_at("axis") == `{"bearing_tenths":924,"bearing_error_tenths":1708}`
    expect fits.json_at("misfit") == "0.106"
  })
}

test "an axis that points away from a road is unsure, in a trial too" {
  with_server(() => {
    fits = admin().get("{add_survey(road_pits)}/fits")
    expect has_bearing(fits, 2_805) and fits.json_at("misfit") == "0.107"
    expect fits.int_at("axis.bearing_error_tenths") == 1_800

    // The same places on the map, given from a vent on the road's other side.
    moved = road_pits.map(((east_m, north_m, thickness)) => (east_m - 9_000, north_m, thickness))
    other = add_survey(moved, Position { easting_m: 9_000, northing_m: 0 }, "Unit B")
    expect have_same_numbers(admin().get(trial_of(other, 0, 0)), fits)
  })
}

test "an axis that points away from a road at a slant is unsure" {
  measured: List<Measured> = [
    (3_400, -11_100, "1.4"),
    (3_500, -5_700, "95"),
    (3_600, -700, "960"),
    (3_600, 900, "800"),
    (3_700, 3_400, "210"),
    (3_800, 3_500, "110"),
    (3_900, 7_100, "23"),
    (3_900, 8_800, "7.3"),
    (3_900, 9_600, "4.7"),
    (4_000, 11_700, "1.3"),
  ]
  with_server(() => {
    fits = admin().get("{add_survey(measured)}/fits")
    expect has_bearing(fits, 2_979) and fits.int_at("axis.bearing_error_tenths") == 1_800
  })
}

test "a road is one-sided without its one pit across the vent, or with that aside or at zero" {
  with_server(() => {
    deposit = add_survey(road_pits + [(-3_000, 0, "70"), (-5_000, 0, "0")])
    expect admin().get("{deposit}/fits").int_at("axis.bearing_error_tenths") < 100

    checks = admin().get("{deposit}/checks")
    without = "pits.{column(checks, "id").find("11") else panic("it's listed")}.without"
    expect checks.int_at("{without}.axis.bearing_error_tenths") == 1_800

    expect set_aside("{deposit}/pits/11").status() == 200
    expect admin().get("{deposit}/fits").json_at("axis") == checks.json_at("{without}.axis")
  })
}
