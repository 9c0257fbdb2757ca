// These tests run the real server beside an empty database, on a simulated network and clock.
import json
import tasks
import url
import server/scenarios { Reply, anonymous, checkpoint, day, kill, start, wait }
import server/slots
import server/test_db
import ./contours
import ./measures { Millimeters, Position, Thickness }
import ./thinning { Sample }
import ./scenes/helpers {
  add_account, add_deposit, add_survey, admin, column, dig, has_bearing, is_near, pit_json,
  post_deposit, set_aside, times_run, trial_of, with_server, with_token,
}
import ./scenes/surveys { origin, twelve_pits, usual_vent, westward_pits }

with scenarios
with Keys, KeyChecks = helpers.secrets()

test "a fit is reused, whatever the reader and the thicknesses" {
  with_server(() => {
    (deposit, bo) = (add_deposit("Unit A"), add_account("bo", :researcher))
    _ = dig(deposit)
    since = checkpoint()
    first = admin().get("{deposit}/fits")
    wait(day * 40)
    expect bo.get("{deposit}/fits").body == first.body
    expect bo.get("{deposit}/fits?contours_mm=3").text_at("fitted_at") == first.text_at("fitted_at")
    expect times_run(:fits, since) == 1
  })
}

test "a new label keeps the fit, and is listed" {
  with_server(() => {
    deposit = add_deposit("Unit A")
    (pit, fits) = ("{deposit}/pits/{dig(deposit)[0]}", "{deposit}/fits")
    before = admin().get(fits)

    wait(1m)
    expect admin().put(pit, pit_json("renamed", -1_600, 0, "100")).status() == 200
    after = admin().get(fits)
    expect after.text_at("contributing_pits.0.label") == "renamed"
    expect after.body == before.body.replace(`"P0"`, `"renamed"`)
  })
}

test "correcting or removing a pit that stays at zero keeps the fit" {
  with_server(() => {
    deposit = add_deposit("Unit A")
    id = admin().post("{deposit}/pits", pit_json("bare", 9_000, 0, "0")).int_at("id")
    _ = dig(deposit)
    (pit, fits) = ("{deposit}/pits/{id}", "{deposit}/fits")
    before = admin().get(fits)

    wait(1m)
    expect admin().put(pit, pit_json("moved", -700, 300, "0")).status() == 200
    expect admin().get(fits).body == before.body
    expect admin().delete(pit).status() == 204
    expect admin().get(fits).body == before.body
  })
}

test "deposits with the same pits get their own fits, around their own vents" {
  with_server(() => {
    // The pits' isopachs are centered 600 and 1,200 m west of the usual vent.
    western_vent = Position { ..usual_vent, easting_m: usual_vent.easting_m - 1_800 }
    expect post_deposit(admin(), "Unit A").status() == 201
    expect post_deposit(admin(), "Unit B", vent: western_vent).status() == 201
    _ = (dig("/deposits/1"), dig("/deposits/2"))

    (unit_a, unit_b) = (admin().get("/deposits/1/fits"), admin().get("/deposits/2/fits"))
    expect has_bearing(unit_a, 2_700) and has_bearing(unit_b, 900)
    expect unit_a.json_at("vent") == `{"easting_m":500000,"northing_m":4000000}`
    expect unit_b.json_at("vent") == `{"easting_m":498200,"northing_m":4000000}`

    wait(1m)
    expect admin().get("/deposits/1/fits").body == unit_a.body
    expect admin().get("/deposits/2/fits").body == unit_b.body
  })
}

type PitChange = added | thickened | moved | removed

test "a changed pit refits its own deposit, and no other" {
  change = each(PitChange.all)
  with_server(() => {
    (unit_a, unit_b) = (add_deposit("Unit A"), add_deposit("Unit B"))
    _ = (dig(unit_a), dig(unit_b))

    // This pit disagrees with the others, so even removing it moves the axis.
    id = admin().post("{unit_a}/pits", pit_json("odd", -1_500, 900, "60")).int_at("id")
    pit = "{unit_a}/pits/{id}"
    (old_a, old_b) = (admin().get("{unit_a}/fits"), admin().get("{unit_b}/fits"))

    wait(1m)
    since = checkpoint()
    reply = match change {
      :added => admin().post("{unit_a}/pits", pit_json("new", -2_000, 1_500, "40"))
      :thickened => admin().put(pit, pit_json("odd", -1_500, 900, "300"))
      :moved => admin().put(pit, pit_json("odd", -1_500, -900, "60"))
      :removed => admin().delete(pit)
    }

    expect reply.status() < 300

    expect admin().get("{unit_b}/fits").body == old_b.body and times_run(:fits, since) == 0
    new_a = admin().get("{unit_a}/fits")
    expect times_run(:fits, since) == 1 and new_a.json_at("axis") != old_a.json_at("axis")
    expect new_a.json_at("contributing_pits") == admin().get("{unit_a}/pits").json_at("items")

    // A restart empties the cache, so this is what the pits give with no cache at all.
    kill()
    start([])
    expect admin().get("{unit_a}/fits").json_at("contours") == new_a.json_at("contours")
  })
}

test "undoing one correction brings its fit back, but older fits aren't kept" {
  with_server(() => {
    deposit = add_deposit("Unit A")
    (pit, since) = ("{deposit}/pits/{dig(deposit)[2]}", checkpoint())
    for (thickness, fit_count) in [
      ("100", 1),
      ("300", 2),
      ("100", 2),
      ("500", 3),
      ("100", 3),
      ("300", 4),
    ] {
      expect admin().put(pit, pit_json("P2", -600, 500, thickness)).status() == 200
      expect admin().get("{deposit}/fits").status() == 200 and times_run(:fits, since) == fit_count
    }
  })
}

test "readers who race a correction get the old fit or the new, and never a mix" {
  with_server(() => {
    deposit = add_deposit("Unit A")
    (pit, fits) = ("{deposit}/pits/{dig(deposit)[2]}", "{deposit}/fits")
    since = checkpoint()
    replies = simulate(only: [], () => tasks.map_index(4, i => {
      if i == 0 {
        expect admin().put(pit, pit_json("P2", -600, 500, "300")).status() == 200
      }

      admin().get(fits)
    }))

    expect replies[0].json_at("contributing_pits.2.thickness_mm") == "300.00"
    for reply in replies {
      is_old = reply.json_at("contributing_pits.2.thickness_mm") == "100.00"
      expect is_old == (reply.int_at("axis.bearing_tenths") == 2_700)
      expect is_old or reply.body == replies[0].body
    }

    expect admin().get(fits).body == replies[0].body and times_run(:fits, since) <= 2
  })
}

test "a fit that came back with an undo outlasts a slow reader of the pits before it" {
  with_server(() => {
    deposit = add_deposit("Unit A")
    (pit, fits) = ("{deposit}/pits/{dig(deposit)[2]}", "{deposit}/fits")
    for thickness in ["100", "300"] {
      expect admin().put(pit, pit_json("P2", -600, 500, thickness)).status() == 200
      expect admin().get(fits).status() == 200
    }

    expect admin().put(pit, pit_json("P2", -600, 500, "500")).status() == 200
    wait(1m)
    (_, undone) = simulate(
      only: [],
      () => tasks.all(
        () => admin().get(fits),
        () => {
          expect admin().put(pit, pit_json("P2", -600, 500, "100")).status() == 200
          admin().get(fits)
        },
      ),
    )

    expect admin().get(fits).text_at("fitted_at") == undone.text_at("fitted_at")
  })
}

test "checks of other pits don't cost a deposit the fit that it comes back to" {
  with_server(() => {
    deposit = add_survey(twelve_pits)
    before = admin().get("{deposit}/fits")
    for id in 1..=3 {
      wait(1m)
      expect set_aside("{deposit}/pits/{id}").status() == 200
      expect admin().get("{deposit}/checks").status() == 200
      expect admin().delete("{deposit}/pits/{id}/aside").status() == 200
    }

    expect admin().get("{deposit}/fits").body == before.body
  })
}

test "readers who race a pit's setting aside share the old checks or the new, and never a mix" {
  with_server(() => {
    deposit = add_deposit("Unit A")
    (pit, checks) = ("{deposit}/pits/{dig(deposit, to: 7)[2]}", "{deposit}/checks")
    since = checkpoint()
    replies = simulate(only: [], () => tasks.map_index(4, i => {
      if i == 0 { expect set_aside(pit).status() == 200 }
      admin().get(checks)
    }))

    // With that pit aside, too few are left to try any.
    expect replies[0].contains("aside_reason")
    for reply in replies {
      is_old = not reply.contains("aside_reason")
      expect column(reply, "score").all(shown => (shown != "null") == is_old)
      expect is_old or reply.body == replies[0].body
    }

    expect admin().get(checks).body == replies[0].body and times_run(:checks, since) <= 2
  })
}

test "a trial is reused with other contours" {
  with_server(() => {
    (path, since) = (trial_of(add_survey(twelve_pits), 0, -1_500), checkpoint())
    first = admin().get(path)
    expect has_bearing(first, 834) and first.json_at("misfit") == "0.414"

    wait(1m)
    second = admin().get("{path}&contours_mm=50")
    expect second.text_at("fitted_at") == first.text_at("fitted_at")
      and times_run(:fits, since) == 1
    expect second.int_at("contours.size") == 1
    expect is_near(second, "contours.0.ellipse.semi_major_m", 10_942.0)
  })
}

test "a trial is fitted again when a pit is set aside" {
  with_server(() => {
    deposit = add_survey(twelve_pits)
    before = admin().get(trial_of(deposit, 0, 2_000))

    wait(1m)
    aside = set_aside("{deposit}/pits/6")
    after = admin().get(trial_of(deposit, 0, 2_000))
    expect after.text_at("fitted_at") > before.text_at("fitted_at")
    expect after.int_at("contributing_pits.size") == 11 and after.json_at("misfit") == "0.478"
    expect after.json_at("pits_aside") == "[{aside.body}]"
  })
}

test "trials cost a deposit neither its fit nor its checks, and another not even its trial" {
  with_server(() => {
    (unit_a, unit_b) = (add_survey(twelve_pits), add_survey(twelve_pits, name: "Unit B"))
    paths: List<Text> = ["{unit_a}/fits", "{unit_a}/checks", trial_of(unit_b, 0, 1_000)]
    before = paths.map(path => copy admin().get(path).body)
    for northing_m in 1_000..=5_000 by 1_000 {
      wait(1m)
      expect admin().get(trial_of(unit_a, 0, northing_m)).status() == 200
    }

    expect paths.map(path => copy admin().get(path).body) == before
  })
}

test "readers who try vents at once each get their own, from the old pits or the new" {
  with_server(() => {
    deposit = add_deposit("Unit A")
    pit = "{deposit}/pits/{dig(deposit)[2]}"
    vents = [0, 300, 300, 600].map(north_m => Position {
      ..usual_vent,
      northing_m: usual_vent.northing_m + north_m,
    })

    (_, replies) = simulate(
      only: [],
      () => tasks.all(
        () => set_aside(pit),
        () => tasks.map_index(vents.size, i => {
          admin().get(trial_of(deposit, vents[i].easting_m, vents[i].northing_m))
        }),
      ),
    )

    for i, reply in replies {
      samples = json.decode<List<pits.SavedPit>>(reply.json_at("contributing_pits"))
        .map(saved => Sample { position: saved.position, thickness_mm: saved.thickness_mm })
      fresh = contours.draw(thinning.fit(vents[i], samples), vents[i], samples, [100, 10])
      expect reply.json_at("vent") == json.encode(vents[i])
      expect reply.json_at("contours") == json.encode(fresh)
    }

    // Those who tried the same vent on the same pits shared one fit.
    expect replies[1].json_at("pits_aside") != replies[2].json_at("pits_aside")
      or replies[1].body == replies[2].body
  })
}

// ## Names in a query

fn refuses_name(reply: Reply, name: Str) -> Bool {
  reply.status() == 400
    and reply.text_at("code") == "unknown_name"
    and reply.text_at("field") == name
}

test "a misspelled query is refused, once its caller is signed in" {
  with_server(() => {
    deposit = add_survey(twelve_pits)
    for (path, name) in [
      ("/deposits/1/fits?vent_easting=0&vent_northing=2000", "vent_easting"),
      ("/deposits/1/fits?contours_mm=50&contour_mm=5", "contour_mm"),
      ("/deposits/1/checks?vent_easting_m=0&vent_northing_m=2000", "vent_easting_m"),
      ("/deposits/1/pits?limit=2", "limit"),
      ("/deposits?limt=1", "limt"),
    ] {
      expect refuses_name(admin().get(path), name) and anonymous().get(path).status() == 401
    }

    expect admin().get("/deposits?limit=1").status() == 200
    expect admin().get("{trial_of(deposit, 0, 2_000)}&contours_mm=50&contours_mm=5").status() == 200
  })
}

test "a name is decoded, and is refused ahead of a bad value or a missing deposit" {
  with_server(() => {
    deposit = add_deposit("Unit A")
    expect admin().get("{deposit}/fits?&contours%5Fmm=5&").status() == 200
    expect refuses_name(admin().get("{deposit}/fits?vent_easting_m=0&north=9"), "north")
    expect refuses_name(admin().get("/deposits?limit=0&limt=1"), "limt")
    expect refuses_name(admin().get("/deposits/99?full=1"), "full")
    expect admin().call("HEAD", "{deposit}?full=1", "").status() == 400
    expect with_token("eve", "x".repeat(40)).get("/deposits?limt=1").status() == 401

    // Other routes still ignore their queries.
    expect admin().post("{deposit}/pits?x=1", pit_json("P1", 0, 0, "5")).status() == 201
    expect anonymous().get("/healthz?x=1").status() == 200
  })
}

// Each has a query that it takes, with every name that it knows.
table Reading | path: Str            | query: Str {
  list        | "/deposits"          | "limit=1&after="
  deposit     | "/deposits/1"        | ""
  pits        | "/deposits/1/pits"   | ""
  fits        | "/deposits/1/fits"   | "contours_mm=5&vent_easting_m=0&vent_northing_m=9"
  checks      | "/deposits/1/checks" | ""
}

type Word = Text where 1 <= it.size <= 20, it.bytes.all(byte => byte is ' '..='~')

test "each read refuses the first name that it doesn't take, even another route's" (drawn: Word) {
  with_server(() => {
    _ = add_deposit("Unit A")
    known =
      Reading.all.flat_map(reading => url.parse_query(reading.query).map(param => copy param.name))
    for reading in Reading.all {
      valid = "{reading.path}?{reading.query}"
      expect admin().get(valid).status() == 200
      for name in known + ["deposit_id", "Limit", "contours_mm[]", copy drawn] {
        if url.find_param(reading.query, name) is not none { continue }
        sent = name.percent_encode()
        expect refuses_name(admin().get("{valid}&{sent}=1&also=2"), name)
        expect refuses_name(admin().get("{reading.path}?{sent}&{reading.query}"), name)
      }

      expect anonymous().get("{valid}&also=2").status() == 401
    }
  })
}

// ## A plain model of two deposits

type Unit = first | second
type Place = Int where 0 <= it < 8   // in `westward_pits`
type Depth = Int where 0 <= it <= 2  // in tens of millimeters

// A deposit's own vent is at the origin.
table Site | vent: Position {
  own      | origin
  east     | Position { easting_m: 300, northing_m: 0 }
  north    | Position { easting_m: 0, northing_m: 300 }
  far      | Position { easting_m: -20_000_000, northing_m: 20_000_000 }
}

type Action =
  | record(Unit, Place, Depth)
  | relabel(Unit, Place)
  | set_aside(Unit, Place)
  | bring_back(Unit, Place)
  | remove(Unit, Place)
  | ask(Unit)
  | try_vents(Unit, Sites)
  | check(Unit)
  | restart

type Sites = List<Site> where it.size <= 4
type Actions = List<Action> where it.size <= 12

data ModelPit { id: Int, place: Place, label: Text, thickness_mm: Thickness, reason: Text? = none }

data Basis { vent: Position, samples: List<Sample> }

// `fitted` has the basis of each of its own fits since the server started, and its `fitted_at`, in
// the order that they were last asked for. `tried` and `checked` have the same for the trials and
// the checks.
data ModelDeposit {
  path: Text,
  pits: List<ModelPit> = [],
  fitted: List<(Basis, Text)> = [],
  tried: List<(Basis, Text)> = [],
  checked: List<(Basis, Text)> = [],
}

fn ModelPit.body(self) -> Text {
  pit_json(@label, westward_pits[@place].0, westward_pits[@place].1, "{@thickness_mm}", origin)
}

fn ModelPit.sample(self) -> Sample {
  (easting_m, northing_m, _) = westward_pits[@place]
  Sample { position: Position { easting_m, northing_m }, thickness_mm: @thickness_mm }
}

// Its members as a reply shows them, without the braces.
fn ModelPit.fields(self) -> Text {
  body = @body()
  aside = if @reason is some(reason) { ",\"aside_reason\":{json.quote(reason)}" } else { "" }
  "\"id\":{@id},{body[1..body.size - 1]}{aside}"
}

fn listing(listed: [ModelPit]) -> Text { "[{listed.map(pit => "\{{pit.fields()}}").join(",")}]" }

// Corrects the pit at this place, or adds one.
fn ModelDeposit.record(edit self, place: Place, thickness_mm: Thickness) {
  if edit @pits.first_where(pit => pit.place == place) is some(pit) {
    pit.thickness_mm = thickness_mm
    expect admin().put("{@path}/pits/{pit.id}", pit.body()).status() == 200
  } else {
    pit = ModelPit { id: 0, place, label: "P{place}", thickness_mm }
    @pits.push(ModelPit { ..pit, id: admin().post("{@path}/pits", pit.body()).int_at("id") })
  }
}

fn ModelDeposit.ask(edit self, chosen: Position? = none) {
  expect admin().get(@path).json_at("vent") == json.encode(origin)
  expect admin().get("{@path}/pits").json_at("items") == listing(@pits)

  since = checkpoint()
  vent = chosen else origin
  path = if chosen is none {
    "{@path}/fits"
  } else {
    trial_of(@path, vent.easting_m, vent.northing_m)
  }

  reply = admin().get(path)
  contributing = @pits.filter(pit => pit.thickness_mm != 0 and pit.reason is none)
  if contributing.size < 6 {
    expect reply.int_at("more_pits_needed") == 6 - contributing.size
      and times_run(:fits, since) == 0
    return
  }

  samples = contributing.map(pit => pit.sample())
  fresh = thinning.fit(vent, samples)
  expect reply.json_at("vent") == json.encode(vent)
  expect reply.json_at("contributing_pits") == listing(contributing)
  expect reply.json_at("pits_aside") == listing(@pits.filter(pit => pit.reason is not none))
  expect reply.int_at("axis.bearing_tenths") == fresh.bearing
  expect reply.json_at("contours") == json.encode(contours.draw(fresh, vent, samples, [100, 10]))

  edit given = if vent == origin { @fitted } else { @tried }
  expect_reuse(
    edit given,
    Basis { vent, samples },
    reply.text_at("fitted_at"),
    times_run(:fits, since),
  )
}

// The reply has the time `at`, and the server worked it out `count` times.
fn expect_reuse(edit given: List<(Basis, Text)>, basis: Basis, at: Str, count: Int) {
  if given.last_items(2).first_where(((earlier, _)) => earlier == basis) is some((_, first_at)) {
    expect count == 0 and at == first_at
  } else {
    expect count == 1
  }

  given.retain(((earlier, _)) => earlier != basis)
  given.push((copy basis, copy at))
}

fn shown_mm(found: thinning.Thinning, pit: ModelPit) -> Text {
  if found.thickness_at(origin, pit.sample().position) is some(mm) { "{mm}" } else { "null" }
}

// Returns the pit's score in tenths, or -1 if it has none, and its JSON in the checks.
fn ModelPit.check(self, contributing: [ModelPit]) -> (Int, Text) {
  whole = thinning.fit(origin, contributing.map(pit => pit.sample()))
  others = contributing.filter(pit => pit.id != @id)
  var tenths = -1, without: Text = "null", score: Text = "null"
  if 6 <= others.size < contributing.size {
    rest = thinning.fit(origin, others.map(pit => pit.sample()))
    fall = whole.misfit.powi(2) * F64(contributing.size) - rest.misfit.powi(2) * F64(others.size)
    tenths = if fall > 0.0 {
      (10.0 * fall.sqrt() / rest.scatter).round().to_int() else panic("it's finite")
    } else {
      0
    }

    score = "{tenths / 10}.{tenths % 10}"
    axis = json.object()
      .int("bearing_tenths", rest.bearing)
      .int("bearing_error_tenths", rest.bearing_error)
      .finish()
    without =
      "\{\"axis\":{axis},\"misfit\":{rest.misfit.to_fixed(3)},\"fitted_mm\":{shown_mm(rest, self)}}"
  }

  fitted_mm = whole.thickness_at(origin, @sample().position)
  has_more = contributing.any(pit => fitted_mm is not some(mm) or mm > pit.thickness_mm)
  suspect = @reason is none and (tenths > 40 or (@thickness_mm == 0 and has_more))
  added = "\"fitted_mm\":{shown_mm(whole, self)},\"without\":{without},\"score\":{score}"
  (tenths, "\{{@fields()},{added},\"suspect\":{suspect}}")
}

fn ModelDeposit.check(edit self) {
  since = checkpoint()
  reply = admin().get("{@path}/checks")
  contributing = @pits.filter(pit => pit.thickness_mm != 0 and pit.reason is none)
  if contributing.size < 6 {
    expect reply.body == admin().get("{@path}/fits").body and times_run(:checks, since) == 0
    return
  }

  // The pits are in the order of their ids, and the sort is stable.
  expected = @pits.map(pit => pit.check(contributing)).sorted_by(((tenths, _)) => -tenths)
  expect reply.json_at("pits") == "[{expected.map(((_, text)) => copy text).join(",")}]"

  basis = Basis { vent: origin, samples: contributing.map(pit => pit.sample()) }
  if @fitted.last_items(2).any(((earlier, _)) => earlier == basis) {
    expect times_run(:fits, since) == 0
  }

  expect_reuse(edit @checked, basis, reply.text_at("checked_at"), times_run(:checks, since))
}

test "the server agrees with the model on its pits, fits, trials and checks, and when it refits" (
  actions: Actions,
) {
  set_time_limit(120s)
  with_server(() => {
    // Both start with the same pits, and just enough of them. Then the second gets one to spare.
    var model = Unit.all.map(unit => ModelDeposit {
      path: "/deposits/{post_deposit(admin(), unit.name, vent: origin).int_at("id")}",
    })

    for edit deposit in model {
      for place in 0..6 {
        deposit.record(place, if place < 4 { 100 } else { 10 })
      }

      deposit.ask()
    }

    model[1].record(6, 10)
    for action in actions {
      match action {
        :record(unit, place, depth) => model[Int(unit)].record(place, Millimeters(10 * depth))
        :relabel(unit, place) => {
          edit deposit = model[Int(unit)]
          edit pit = deposit.pits.first_where(pit => pit.place == place) else continue
          pit.label += "'"
          deposit.record(place, pit.thickness_mm)
        }
        :set_aside(unit, place) => {
          edit deposit = model[Int(unit)]
          edit pit = deposit.pits.first_where(pit => pit.place == place) else continue
          reason = "{pit.reason else "Eroded"}!"
          expect set_aside("{deposit.path}/pits/{pit.id}", reason).status() == 200
          pit.reason = reason
        }
        :bring_back(unit, place) => {
          edit deposit = model[Int(unit)]
          edit pit = deposit.pits.first_where(pit => pit.place == place) else continue
          expect admin().delete("{deposit.path}/pits/{pit.id}/aside").status() == 200
          pit.reason = none
        }
        :remove(unit, place) => {
          edit deposit = model[Int(unit)]
          at = deposit.pits.find_where(pit => pit.place == place) else continue
          expect admin().delete("{deposit.path}/pits/{deposit.pits[at].id}").status() == 204
          deposit.pits.remove(at)
        }
        :ask(unit) => model[Int(unit)].ask()
        :try_vents(unit, sites) => for site in sites { model[Int(unit)].ask(site.vent) }
        :check(unit) => model[Int(unit)].check()
        :restart => {
          kill()
          start([])
          for edit deposit in model {
            deposit.fitted.clear()
            deposit.tried.clear()
            deposit.checked.clear()
          }
        }
      }
    }

    for edit deposit in model {
      deposit.check()
      deposit.ask(Site.east.vent)
      deposit.ask()
    }
  })
}

// ## Waiting

// A fit takes no simulated time, so a task beside the server stands in for a slow one. It holds the
// first deposit's turn at this job from the start.
fn serve_with_slow_fit(fit_time: Duration, job: Str = "fit") -> u8 {
  with slots.Slots = slots.SlotTable.new() {
    (exit_code, _) = tasks.all(main, () => {
      _ = fit_cache.in_turn(job, 1, () => tasks.sleep(fit_time)) catch _ {
        panic("the turn is free")
      }
    })

    exit_code
  }
}

test "a reader waits 20 s for a deposit that's being fitted, and nobody else waits" {
  (fit_time, status, waited) = each((19s, 200, 19s), (25s, 503, 20s))
  began = Clock.monotonic()
  test_db.run(() => serve_with_slow_fit(fit_time), database.Migrations.steps, () => {
    (unit_a, unit_b) = (add_deposit("Unit A"), add_deposit("Unit B"))
    _ = (dig(unit_a), dig(unit_b))
    expect admin().get("{unit_b}/fits").status() == 200
    expect admin().get(trial_of(unit_a, 0, 0)).status() == 200
    expect Clock.monotonic() - began < 1s

    patient = admin().with_timeout(1m)
    expect patient.get("{unit_a}/fits").status() == status
    expect waited <= Clock.monotonic() - began < waited + 1s
    expect patient.get("{unit_a}/fits").int_at("axis.bearing_tenths") == 2_700
  })
}

test "only the readers of a deposit's checks wait for them, and for 20 s" {
  (check_time, status, waited) = each((19s, 200, 19s), (25s, 503, 20s))
  began = Clock.monotonic()
  test_db.run(() => serve_with_slow_fit(check_time, "check"), database.Migrations.steps, () => {
    (unit_a, unit_b) = (add_deposit("Unit A"), add_deposit("Unit B"))
    _ = (dig(unit_a), dig(unit_b))
    expect admin().get("{unit_a}/fits").status() == 200
    expect admin().get("{unit_b}/checks").status() == 200
    expect Clock.monotonic() - began < 1s

    patient = admin().with_timeout(1m)
    expect patient.get("{unit_a}/checks").status() == status
    expect waited <= Clock.monotonic() - began < waited + 1s
    expect patient.get("{unit_a}/checks").text_at("status") == "checked"
  })
}

test "only a deposit's other trials wait for one, and for 20 s" {
  (trial_time, status, waited) = each((19s, 200, 19s), (25s, 503, 20s))
  began = Clock.monotonic()
  test_db.run(() => serve_with_slow_fit(trial_time, "trial"), database.Migrations.steps, () => {
    (unit_a, unit_b) = (add_deposit("Unit A"), add_deposit("Unit B"))
    _ = (dig(unit_a), dig(unit_b))
    own_vent = trial_of(unit_a, usual_vent.easting_m, usual_vent.northing_m)
    for path in ["{unit_a}/fits", own_vent, "{unit_a}/checks", trial_of(unit_b, 0, 0)] {
      expect admin().get(path).status() == 200
    }

    expect Clock.monotonic() - began < 1s

    patient = admin().with_timeout(1m)
    expect patient.get(trial_of(unit_a, 0, 0)).status() == status
    expect waited <= Clock.monotonic() - began < waited + 1s
    expect patient.get(trial_of(unit_a, 0, 0)).text_at("status") == "fitted"
  })
}
