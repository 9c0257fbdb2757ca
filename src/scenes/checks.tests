// The checks of how well each pit agrees with the rest. reuse.tests has their reuse.
import keys { KeyChecks }
import server/scenarios { Reply, anonymous, wait }
import ../measures { Position }
import ./helpers { add_account, add_survey, admin, column, pit_json, set_aside, with_server }
import ./surveys { Measured, eastern_fan, mistyped_pits, origin, twelve_pits }

with scenarios
with Keys, KeyChecks = helpers.secrets()

fn suspects(checks: Reply) -> List<Text> {
  ids = column(checks, "id")
  flags = column(checks, "suspect")
  List.filled_by(ids.size, i => i).filter(i => flags[i] == "true").map(i => copy ids[i])
}

// ## Scores and suspects

test "a mistyped pit is the only suspect, and setting it aside gives its `without`" {
  with_server(() => {
    (deposit, bo) = (add_survey(mistyped_pits()), add_account("bo", :researcher))
    (pit, fits, checks) = ("{deposit}/pits/6", "{deposit}/fits", "{deposit}/checks")
    dragged = bo.get(fits)

    wait(1m)
    first = bo.get(checks)
    expect first.text_at("status") == "checked" and suspects(first) == ["6"]
    expect column(first, "id")[..2] == ["6", "12"]
      and column(first, "score")[..2] == ["17.1", "3.5"]
    expect column(first, "fitted_mm")[..2] == ["77.99", "320.98"]
    expect first.int_at("pits.0.without.axis.bearing_tenths") == 908
    expect first.json_at("pits.0.without.misfit") == "0.058"
    expect first.json_at("pits.0.without.fitted_mm") == "0.00"
      and not first.contains("aside_reason")

    wait(1m)
    expect bo.get(checks).body == first.body and bo.get(fits).body == dragged.body

    expect set_aside(pit).status() == 200
    (without, second) = (bo.get(fits), bo.get(checks))
    for field in ["axis", "misfit"] {
      expect without.json_at(field) == first.json_at("pits.0.without.{field}")
    }

    expect suspects(second).is_empty()
      and second.text_at("checked_at") != first.text_at("checked_at")
    expect second.int_at("pits.0.id") == 12 and second.json_at("pits.0.score") == "0.9"
    expect second.json_at("pits.11")
      == `{"id":6,"label":"P6","position":{"easting_m":9000,"northing_m":40000},`
        + `"thickness_mm":120.00,"aside_reason":"Position in doubt","fitted_mm":0.00,`
        + `"without":null,"score":null,"suspect":false}`

    wait(1m)
    expect admin().put(pit, pit_json("P6", 9_000, 4_000, "120", origin)).status() == 200
    third = bo.get(checks)
    expect third.text_at("checked_at") == second.text_at("checked_at")
    expect third.json_at("pits.11.fitted_mm") == "113.80"

    expect bo.get("/deposits/99/checks").status() == 404 and anonymous().get(checks).status() == 401
  })
}

test "a pit of zero is suspect where the fit has deposit, until it's set aside" {
  with_server(() => {
    deposit = add_survey(twelve_pits + [(5_000, 0, "0"), (-20_000, 0, "0")])
    checks = admin().get("{deposit}/checks")
    expect column(checks, "id")[12..] == ["13", "14"] and suspects(checks) == ["13"]
    expect column(checks, "score")[12..] == ["null", "null"]
    expect column(checks, "fitted_mm")[12..] == ["792.89", "0.00"]

    expect set_aside("{deposit}/pits/13").status() == 200
    expect suspects(admin().get("{deposit}/checks")).is_empty()
  })
}

test "the one pit that settles a fan's direction isn't suspect" {
  with_server(() => {
    checks = admin().get("{add_survey(eastern_fan + [(-3_000, 0, "70")])}/checks")
    upwind = "pits.{column(checks, "id").find("11") else panic("it's listed")}"
    expect suspects(checks).is_empty() and checks.json_at("{upwind}.score") == "0.8"
    expect checks.json_at("{upwind}.fitted_mm") == "70.34"
    expect checks.int_at("{upwind}.without.axis.bearing_tenths") == 901
    expect checks.int_at("{upwind}.without.axis.bearing_error_tenths") >= 1_700
    expect checks.json_at("{upwind}.without.misfit") == "0.114"
    expect checks.json_at("{upwind}.without.fitted_mm") == "822.82"
  })
}

// ## Which pits are tried

test "with just the required pits none is tried, and with fewer the checks answer as the fits do" {
  measured: List<Measured> = [
    (1_600, 0, "100"),
    (-400, 0, "100"),
    (600, 500, "100"),
    (3_200, 0, "10"),
    (1_200, 1_000, "10"),
    (1_200, -1_000, "10"),
  ]
  with_server(() => {
    deposit = add_survey(measured)
    checks = admin().get("{deposit}/checks")
    expect column(checks, "id") == ["1", "2", "3", "4", "5", "6"] and suspects(checks).is_empty()
    expect (column(checks, "score") + column(checks, "without")).all(shown => shown == "null")
    for i, shown in column(checks, "fitted_mm") {
      expect shown.to_float() is some(fitted_mm)
        and measured[i].2.to_float() is some(own_mm)
        and (fitted_mm / own_mm - 1.0).abs() <= 0.02
    }

    expect set_aside("{deposit}/pits/3").status() == 200
    for route in ["fits", "checks"] {
      expect admin().get("{deposit}/{route}").body
        == `{"status":"needs_pits","more_pits_needed":1,"required_pits":6}`
    }
  })
}

test "the checks go by the number of pits that their deposit requires" {
  with_server(() => {
    checks = [11, 12, 13].map(required => {
      rest = "\"contours_mm\":[100,10],\"required_pits\":{required}"
      admin().get("{add_survey(twelve_pits, name: "Unit {required}", rest: rest)}/checks")
    })

    scores = column(checks[0], "score")
    expect scores.size == 12
      and scores.all(shown => shown.to_float() is some(score) and score <= 0.6)
    expect column(checks[1], "score") == List<Text>.filled(12, "null")
    expect checks[2].body == `{"status":"needs_pits","more_pits_needed":1,"required_pits":13}`
  })
}

test "of over 200 pits the worst and the furthest are tried, and of 200 all are" {
  set_time_limit(5m)
  with_server(() => {
    deposit =
      add_survey(List.filled_by(204, i => copy twelve_pits[i % 12]) + [(9_000, 40_000, "120")])
    checks = admin().get("{deposit}/checks")
    expect column(checks, "score")
      == List<Text>.filled(1, "44.4")
        + List<Text>.filled(9, "1.2")
        + List<Text>.filled(4, "0.8")
        + List<Text>.filled(191, "null")
    expect column(checks, "id")[..10] == ["205"] + List.filled_by(9, i => "{12 * (i + 1)}")

    // The mistyped pit is the furthest, and the copies of P10 tie for next.
    expect column(checks, "id")[10..14] == ["10", "22", "34", "46"]
    expect suspects(checks) == ["205"] and checks.json_at("pits.0.without.misfit") == "0.057"
    expect checks.int_at("pits.0.without.axis.bearing_tenths") == 907

    for id in 1..=5 { expect set_aside("{deposit}/pits/{id}").status() == 200 }
    fewer = admin().with_timeout(1m).get("{deposit}/checks")
    expect column(fewer, "score").count(shown => shown != "null") == 200
    expect column(fewer, "id")[200..] == ["1", "2", "3", "4", "5"]
  })
}

const fan_vent = Position { easting_m: 500_000, northing_m: 4_500_000 }

// A fan of 201 pits that was blown east. The one at 100, whose id is 101, belongs 2,546 m south.
fn fan_with_slip(slip_north_m: Int) -> List<Measured> {
  var measured: List<Measured> = List.filled_by(201, i => {
    (reach_m, turn) = (1_000.0 + 95.0 * F64(i), F64(i).sin())
    (
      (reach_m * (0.7 + turn.cos())).round().to_int() else panic("it's finite"),
      (0.5 * reach_m * turn.sin()).round().to_int() else panic("it's finite"),
      (2_000.0 * (-reach_m / 4_000.0).exp()).to_fixed(2),
    )
  })

  expect measured[100].0 == 16_532 and measured[100].1 == -2_546
  measured[100].1 = slip_north_m
  measured
}

test "of over 200 pits, one that's mistyped far away is found, though the fit bends to it" {
  set_time_limit(5m)
  with_server(() => {
    checks = admin().get("{add_survey(fan_with_slip(4_397_454 - 4_500_000), fan_vent)}/checks")
    expect suspects(checks) == ["101"] and checks.int_at("pits.0.id") == 101
    expect checks.json_at("pits.0.score") == "21.7"
    expect checks.int_at("pits.0.without.axis.bearing_tenths") == 900
    expect checks.json_at("pits.0.without.misfit") == "0.003"
    expect column(checks, "score").count(shown => shown != "null") == 15
    for id in ["183", "193", "196", "199"] { expect column(checks, "id")[..15].has(id) }
  })
}

test "of over 200 pits, one with a digit dropped from its northing is found" {
  set_time_limit(5m)
  with_server(() => {
    checks = admin().get("{add_survey(fan_with_slip(449_745 - 4_500_000), fan_vent)}/checks")
    expect checks.int_at("pits.0.id") == 101 and suspects(checks).has("101")
  })
}
