// A deposit's fits: which pits count, and the contours. axis.tests has the axis.
import keys { KeyChecks }
import server/scenarios { Reply, anonymous, wait }
import ./helpers {
  add_account, add_deposit, add_survey, admin, dig, has_bearing, have_same_numbers, is_near,
  pit_json, post_deposit, set_aside, trial_of, with_server,
}
import ./surveys { Measured, mistyped_pits, mostly_upwind_pits, origin, road_pits, twelve_pits }

with scenarios
with Keys, KeyChecks = helpers.secrets()

// ## Which pits count

test "a deposit is fitted only while it has enough pits above zero" {
  with_server(() => {
    id = post_deposit(admin(), "Unit A", `"contours_mm":[50],"required_pits":7`).int_at("id")
    (deposit, fits) = ("/deposits/{id}", "/deposits/{id}/fits")
    expect admin().get(fits).body
      == `{"status":"needs_pits","more_pits_needed":7,"required_pits":7}`

    ids = dig(deposit, to: 6)
    expect admin().post("{deposit}/pits", pit_json("bare", 9_000, 0, "0")).status() == 201
    expect admin().get(fits).int_at("more_pits_needed") == 1

    _ = dig(deposit, from: 6, to: 7)
    fitted = admin().get(fits)
    expect fitted.text_at("status") == "fitted" and fitted.int_at("contributing_pits.size") == 7
    expect fitted.text_at("contributing_pits.6.label") == "P6" and not fitted.contains("bare")

    expect admin().put("{deposit}/pits/{ids[0]}", pit_json("P0", -1_600, 0, "0")).status() == 200
    expect admin().delete("{deposit}/pits/{ids[1]}").status() == 204
    expect admin().get(fits).int_at("more_pits_needed") == 2
  })
}

test "two pits that differ only in their labels both count" {
  measured: List<Measured> = [
    (1_600, 0, "100"),
    (-400, 0, "100"),
    (600, 500, "100"),
    (3_200, 0, "10"),
    (1_200, 1_000, "10"),
    (1_200, 1_000, "10"),
  ]
  with_server(() => {
    fits = admin().get("{add_survey(measured)}/fits")
    expect fits.text_at("status") == "fitted" and fits.int_at("contributing_pits.size") == 6
    expect fits.json_at("axis") == `{"bearing_tenths":1202,"bearing_error_tenths":893}`
  })
}

test "a pit that's aside has no effect on the fit, and comes back as if it had never left" {
  with_server(() => {
    deposit = add_survey(mistyped_pits())
    (pit, fits) = ("{deposit}/pits/6", "{deposit}/fits")
    dragged = admin().get(fits)
    expect has_bearing(dragged, 304) and dragged.json_at("misfit") == "0.989"
    expect dragged.json_at("pits_aside") == "[]"

    aside = set_aside(pit)
    without = admin().get(fits)
    expect without.int_at("contributing_pits.size") == 11
    expect without.json_at("pits_aside") == "[{aside.body}]"
    expect is_near(without, "contours.1.ellipse.semi_major_m", 15_635.0)
    never_dug = add_survey(twelve_pits[..5] + twelve_pits[6..], name: "Unit B")
    expect have_same_numbers(without, admin().get("{never_dug}/fits"))

    wait(1m)
    corrected = admin().put(pit, pit_json("P6", 9_000, 4_000, "120", origin))
    expect corrected.text_at("aside_reason") == "Position in doubt"
    expect admin().get(fits).body == without.body.replace(aside.body, corrected.body)

    expect admin().delete("{pit}/aside").status() == 200
    back = admin().get(fits)
    expect back.int_at("contributing_pits.size") == 12 and back.json_at("pits_aside") == "[]"
    expect has_bearing(back, 907) and back.json_at("misfit") == "0.057"
    expect is_near(back, "contours.1.ellipse.semi_major_m", 15_628.0)
    expect have_same_numbers(back, admin().get("{add_survey(twelve_pits, name: "Unit C")}/fits"))
  })
}

// ## Contours

fn kinds(fits: Reply) -> List<Text> {
  List.filled_by(fits.int_at("contours.size"), i => fits.text_at("contours.{i}.kind"))
}

// Returns one length of each contour's ellipse, as JSON.
fn lengths(fits: Reply, name: Str) -> List<Text> {
  List.filled_by(fits.int_at("contours.size"), i => fits.json_at("contours.{i}.ellipse.{name}"))
}

test "a researcher gets the axis, and ellipses at the deposit's thicknesses or their own" {
  with_server(() => {
    (deposit, bo) = (add_deposit("Unit A"), add_account("bo", :researcher))
    _ = dig(deposit)
    usual = bo.get("{deposit}/fits")
    expect usual.int_at("axis.bearing_tenths") == 2_700 and usual.int_at("contours.size") == 2
    for i, expected_m in [1_000.0, 2_000.0] {
      expect usual.json_at("contours.{i}.ellipse.semi_major_m").to_float() is some(length_m)
        and (length_m - expected_m).abs() < 10.0
    }

    own = bo.get("{deposit}/fits?contours_mm=900000&contours_mm=10&contours_mm=0.5")
    expect own.json_at("contours.0")
      == `{"thickness_mm":900000.00,"kind":"too_thick","ellipse":null,"center":null}`
    expect own.json_at("contours.1") == usual.json_at("contours.1")
    expect own.text_at("contours.2.kind") == "extrapolated"

    for query in ["1&contours_mm=2", "1&contours_mm=1", "0", "thick"] {
      expect bo.get("{deposit}/fits?contours_mm={query}").status() == 400
    }

    expect bo.get("/deposits/99/fits").status() == 404
    expect anonymous().get("{deposit}/fits").status() == 401
  })
}

test "a deposit may have no contours of its own" {
  with_server(() => {
    fits = "{add_survey(twelve_pits, rest: `"contours_mm":[]`)}/fits"
    (usual, own) = (admin().get(fits), admin().get("{fits}?contours_mm=100"))
    expect usual.int_at("axis.bearing_tenths") == 907 and usual.json_at("contours") == "[]"
    expect lengths(own, "semi_major_m") == ["9087.000"]
  })
}

test "contours that would round to the same ellipse are each a meter larger" {
  with_server(() => {
    query = "contours_mm=1000.02&contours_mm=1000.01&contours_mm=1000"
    fits = admin().get("{add_survey(twelve_pits)}/fits?{query}")
    expect lengths(fits, "semi_major_m") == ["2210.000", "2211.000", "2212.000"]
    expect lengths(fits, "center_downwind_m") == ["1558.050", "1558.755", "1559.460"]
  })
}

test "a deposit that doesn't thin is fitted, with no ellipse that's thicker or much thinner" {
  flat: List<Measured> = twelve_pits.map(((east_m, north_m, _)) => (east_m, north_m, "50"))
  with_server(() => {
    fits = admin().get("{add_survey(flat, rest: `"contours_mm":[60,0.01]`)}/fits")
    expect fits.text_at("status") == "fitted"
    expect fits.json_at("contours")
      == `[{"thickness_mm":60.00,"kind":"too_thick","ellipse":null,"center":null},`
        + `{"thickness_mm":0.01,"kind":"too_wide","ellipse":null,"center":null}]`
  })
}

test "a good survey is sure of its axis, and of the contour that's among its pits" {
  with_server(() => {
    fits = admin().get("{add_survey(twelve_pits)}/fits")
    expect fits.json_at("axis") == `{"bearing_tenths":907,"bearing_error_tenths":13}`
    expect fits.json_at("misfit") == "0.057" and kinds(fits) == ["interpolated", "extrapolated"]
  })
}

// Twelve pits 10 km from the vent, at every 30 degrees from north.
fn ring_pits() -> List<Measured> {
  thicknesses: List<Text> = [
    "1.82", "16.07", "159.19", "459.58", "159.19", "16.07", "1.82", "0.52", "0.42", "0.48", "0.42",
    "0.52",
  ]
  sines = [0, 5_000, 8_660, 10_000, 8_660, 5_000, 0, -5_000, -8_660, -10_000, -8_660, -5_000]
  List.filled_by(12, i => (sines[i], sines[(i + 3) % 12], thicknesses[i]))
}

test "a ring's contours are extrapolated where they reach over twice as far as it" {
  with_server(() => {
    fits =
      admin().get("{add_survey(ring_pits())}/fits?contours_mm=400&contours_mm=100&contours_mm=10")
    expect kinds(fits) == ["interpolated", "extrapolated", "extrapolated"]
    for i, length_m in [6_434.0, 14_786.0, 28_571.0] {
      expect is_near(fits, "contours.{i}.ellipse.semi_major_m", length_m)
    }
  })
}

test "a trial's contours go by how far the pits are from the trial's vent" {
  with_server(() => {
    // The first reaches 21,049 m. The furthest pit is 12 km from this vent, and 10 from its own.
    path = trial_of(add_survey(ring_pits()), -2_000, 0)
    trial = admin().get("{path}&contours_mm=200&contours_mm=100")
    expect lengths(trial, "semi_major_m") == ["11390.000", "15675.000"]
    expect kinds(trial) == ["interpolated", "extrapolated"]
  })
}

test "a road's contours run past it, and are extrapolated" {
  with_server(() => {
    expect kinds(admin().get("{add_survey(road_pits)}/fits")) == ["extrapolated", "extrapolated"]
  })
}

test "a pit that's aside doesn't count toward a contour's kind, and is listed even if it's zero" {
  with_server(() => {
    deposit = add_survey(twelve_pits + [(5_000, 0, "0")])
    fits = "{deposit}/fits?contours_mm=15"
    before = admin().get(fits)

    wait(1m)
    bare = set_aside("{deposit}/pits/13")
    expect admin().get(fits).text_at("fitted_at") == before.text_at("fitted_at")
    expect admin().get(fits).text_at("contours.0.kind") == "interpolated"

    thinnest = set_aside("{deposit}/pits/10")
    expect admin().get(fits).text_at("contours.0.kind") == "extrapolated"
    expect admin().get(fits).json_at("pits_aside") == "[{thinnest.body},{bare.body}]"
  })
}

test "a far pit that's zero or aside doesn't make a contour interpolated" {
  with_server(() => {
    deposit = add_survey(mostly_upwind_pits)
    before = admin().get("{deposit}/fits")
    expect before.text_at("contours.0.kind") == "extrapolated"

    expect admin().post("{deposit}/pits", pit_json("bare", 30_000, 0, "0", origin)).status() == 201
    far = admin().post("{deposit}/pits", pit_json("far", 30_000, 0, "5", origin))
    expect admin().get("{deposit}/fits").text_at("contours.0.kind") == "interpolated"
    expect set_aside("{deposit}/pits/{far.int_at("id")}").status() == 200
    expect have_same_numbers(admin().get("{deposit}/fits"), before)
  })
}
