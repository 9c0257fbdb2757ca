// Trying vents other than a deposit's own. reuse.tests has their reuse.
import json
import keys { KeyChecks }
import server/scenarios { anonymous, wait }
import ../measures { Position }
import ./helpers {
  add_account, add_survey, admin, column, has_bearing, have_same_numbers, is_near, trial_of,
  with_server,
}
import ./surveys { eastern_fan, mistyped_pits, origin, twelve_pits, usual_vent }

with scenarios
with Keys, KeyChecks = helpers.secrets()

test "giving the deposit's own vent is the same as giving none" {
  vent = each(origin, usual_vent)
  with_server(() => {
    deposit = add_survey(twelve_pits, vent)
    own = admin().get("{deposit}/fits")
    expect own.json_at("vent") == json.encode(vent)
    expect has_bearing(own, 907) and own.json_at("misfit") == "0.057"

    wait(1m)
    expect admin().get(trial_of(deposit, vent.easting_m, vent.northing_m)).body == own.body
  })
}

test "a researcher's trial has the numbers of a deposit with that vent, and records nothing" {
  with_server(() => {
    (deposit, bo) = (add_survey(twelve_pits), add_account("bo", :researcher))
    (recorded, pits) = (bo.get(deposit), bo.get("{deposit}/pits"))
    trial = bo.get(trial_of(deposit, 0, 2_000))
    expect trial.json_at("vent") == `{"easting_m":0,"northing_m":2000}`
    expect trial.int_at("contributing_pits.size") == 12
    expect has_bearing(trial, 1_305) and trial.json_at("misfit") == "0.461"
    expect is_near(trial, "contours.1.ellipse.semi_major_m", 15_630.0)
    expect is_near(trial, "contours.1.center.easting_m", 11_065.0)
    expect is_near(trial, "contours.1.center.northing_m", -7_450.0)

    // The same places on the map, given from the other vent.
    moved = twelve_pits.map(((east_m, north_m, thickness)) => (east_m, north_m - 2_000, thickness))
    other = add_survey(moved, Position { easting_m: 0, northing_m: 2_000 }, "Unit B")
    expect have_same_numbers(trial, bo.get("{other}/fits"))

    expect bo.get(deposit).body == recorded.body and recorded.json_at("vent") == json.encode(origin)
    expect bo.get("{deposit}/pits").body == pits.body
    expect bo.get(trial_of("/deposits/99", 0, 2_000)).status() == 404
    expect anonymous().get(trial_of(deposit, 0, 2_000)).status() == 401
  })
}

test "the pits' side is taken from the trial's vent" {
  with_server(() => {
    trial = admin().get(trial_of(add_survey(eastern_fan), 28_000, 0))
    expect has_bearing(trial, 2_695) and trial.json_at("misfit") == "1.221"
  })
}

test "with too few pits, a trial gives the usual answer" {
  with_server(() => {
    expect admin().get(trial_of(add_survey(twelve_pits[..5]), 0, 2_000)).body
      == `{"status":"needs_pits","more_pits_needed":1,"required_pits":6}`
  })
}

test "a trial needs both coordinates, as whole meters in range" {
  with_server(() => {
    deposit = add_survey(twelve_pits)
    for (field, other) in [
      ("vent_easting_m", "vent_northing_m"),
      ("vent_northing_m", "vent_easting_m"),
    ] {
      bad = ["20000001", "-20000001", "1.5", "east", "", "0&{field}=1"]
      for rest in [""] + bad.map(value => "&{field}={value}") {
        refused = admin().get("{deposit}/fits?{other}=0{rest}")
        expect refused.status() == 400 and refused.text_at("field") == field
      }
    }

    expect admin().get("{deposit}/fits?vent_easting_m=&vent_northing_m=").status() == 400
    for easting_m in [20_000_000, -20_000_000] {
      expect admin().get(trial_of(deposit, easting_m, -easting_m)).text_at("status") == "fitted"
    }
  })
}

test "the checks use the deposit's own vent, whatever is tried" {
  with_server(() => {
    deposit = add_survey(mistyped_pits())
    expect admin().get(trial_of(deposit, 0, 2_000)).status() == 200
    checks = admin().get("{deposit}/checks")
    expect column(checks, "fitted_mm")[..2] == ["77.99", "320.98"]
  })
}
