// Checks the whole server against a plain model of two deposits. scenes/ has the tests of each
// part.
import json
import server/scenarios { checkpoint, kill, start }
import ./contours
import ./measures { Millimeters, Position, Sample, Thickness }
import ./thinning
import ./scenes/helpers {
  admin, pit_json, post_deposit, set_aside, times_run, trial_of, with_server,
}
import ./scenes/surveys { origin, westward_pits }

with scenarios
with Keys, KeyChecks = helpers.secrets()

type Unit = first | second
type Place = Int where 0 <= it < 8   // in `westward_pits`
type Depth = Int where 0 <= it <= 2  // in tens of millimeters

// A deposit's own vent is at the origin.
table Site | vent: Position {
  own      | origin
  east     | Position { easting_m: 300, northing_m: 0 }
  north    | Position { easting_m: 0, northing_m: 300 }
  far      | Position { easting_m: -20_000_000, northing_m: 20_000_000 }
}

type Action =
  | record(Unit, Place, Depth)
  | relabel(Unit, Place)
  | set_aside(Unit, Place)
  | bring_back(Unit, Place)
  | remove(Unit, Place)
  | ask(Unit)
  | try_vents(Unit, Sites)
  | check(Unit)
  | restart

type Sites = List<Site> where it.size <= 4
type Actions = List<Action> where it.size <= 12

data ModelPit { id: Int, place: Place, label: Text, thickness_mm: Thickness, reason: Text? = none }

data Basis { vent: Position, samples: List<Sample> }

// `fitted` has the basis of each of its own fits since the server started, and its `fitted_at`, in
// the order that they were last asked for. `tried` and `checked` have the same for the trials and
// the checks.
data ModelDeposit {
  path: Text,
  pits: List<ModelPit> = [],
  fitted: List<(Basis, Text)> = [],
  tried: List<(Basis, Text)> = [],
  checked: List<(Basis, Text)> = [],
}

fn ModelPit.body(self) -> Text {
  pit_json(@label, westward_pits[@place].0, westward_pits[@place].1, "{@thickness_mm}", origin)
}

fn ModelPit.sample(self) -> Sample {
  (easting_m, northing_m, _) = westward_pits[@place]
  Sample { position: Position { easting_m, northing_m }, thickness_mm: @thickness_mm }
}

// Its members as a reply shows them, without the braces.
fn ModelPit.fields(self) -> Text {
  body = @body()
  aside = if @reason is some(reason) { ",\"aside_reason\":{json.quote(reason)}" } else { "" }
  "\"id\":{@id},{body[1..body.size - 1]}{aside}"
}

fn listing(listed: [ModelPit]) -> Text { "[{listed.map(pit => "\{{pit.fields()}}").join(",")}]" }

// Corrects the pit at this place, or adds one.
fn ModelDeposit.record(edit self, place: Place, thickness_mm: Thickness) {
  if edit @pits.first_where(pit => pit.place == place) is some(pit) {
    pit.thickness_mm = thickness_mm
    expect admin().put("{@path}/pits/{pit.id}", pit.body()).status() == 200
  } else {
    pit = ModelPit { id: 0, place, label: "P{place}", thickness_mm }
    @pits.push(ModelPit { ..pit, id: admin().post("{@path}/pits", pit.body()).int_at("id") })
  }
}

fn ModelDeposit.ask(edit self, chosen: Position? = none) {
  expect admin().get(@path).json_at("vent") == json.encode(origin)
  expect admin().get("{@path}/pits").json_at("items") == listing(@pits)

  since = checkpoint()
  vent = chosen else origin
  path = if chosen is none {
    "{@path}/fits"
  } else {
    trial_of(@path, vent.easting_m, vent.northing_m)
  }

  reply = admin().get(path)
  contributing = @pits.filter(pit => pit.thickness_mm != 0 and pit.reason is none)
  if contributing.size < 6 {
    expect reply.int_at("more_pits_needed") == 6 - contributing.size
      and times_run(:fits, since) == 0
    return
  }

  samples = contributing.map(pit => pit.sample())
  fresh = thinning.fit(vent, samples)
  expect reply.json_at("vent") == json.encode(vent)
  expect reply.json_at("contributing_pits") == listing(contributing)
  expect reply.json_at("pits_aside") == listing(@pits.filter(pit => pit.reason is not none))
  expect reply.int_at("axis.bearing_tenths") == fresh.bearing
  expect reply.json_at("contours") == json.encode(contours.draw(fresh, vent, samples, [100, 10]))

  edit given = if vent == origin { @fitted } else { @tried }
  expect_reuse(
    edit given,
    Basis { vent, samples },
    reply.text_at("fitted_at"),
    times_run(:fits, since),
  )
}

// The reply has the time `at`, and the server worked it out `count` times.
fn expect_reuse(edit given: List<(Basis, Text)>, basis: Basis, at: Str, count: Int) {
  if given.last_items(2).first_where(((earlier, _)) => earlier == basis) is some((_, first_at)) {
    expect count == 0 and at == first_at
  } else {
    expect count == 1
  }

  given.retain(((earlier, _)) => earlier != basis)
  given.push((copy basis, copy at))
}

fn shown_mm(found: thinning.Thinning, pit: ModelPit) -> Text {
  if found.thickness_at(origin, pit.sample().position) is some(mm) { "{mm}" } else { "null" }
}

// Returns the pit's score in tenths, or -1 if it has none, and its JSON in the checks.
fn ModelPit.check(self, contributing: [ModelPit]) -> (Int, Text) {
  whole = thinning.fit(origin, contributing.map(pit => pit.sample()))
  others = contributing.filter(pit => pit.id != @id)
  var tenths = -1, without: Text = "null", score: Text = "null"
  if 6 <= others.size < contributing.size {
    rest = thinning.fit(origin, others.map(pit => pit.sample()))
    fall = whole.misfit.powi(2) * F64(contributing.size) - rest.misfit.powi(2) * F64(others.size)
    tenths = if fall > 0.0 {
      (10.0 * fall.sqrt() / rest.scatter).round().to_int() else panic("it's finite")
    } else {
      0
    }

    score = "{tenths / 10}.{tenths % 10}"
    axis = json.object()
      .int("bearing_tenths", rest.bearing)
      .int("bearing_error_tenths", rest.bearing_error)
      .finish()
    without =
      "\{\"axis\":{axis},\"misfit\":{rest.misfit.to_fixed(3)},\"fitted_mm\":{shown_mm(rest, self)}}"
  }

  fitted_mm = whole.thickness_at(origin, @sample().position)
  has_more = contributing.any(pit => fitted_mm is not some(mm) or mm > pit.thickness_mm)
  suspect = @reason is none and (tenths > 40 or (@thickness_mm == 0 and has_more))
  added = "\"fitted_mm\":{shown_mm(whole, self)},\"without\":{without},\"score\":{score}"
  (tenths, "\{{@fields()},{added},\"suspect\":{suspect}}")
}

fn ModelDeposit.check(edit self) {
  since = checkpoint()
  reply = admin().get("{@path}/checks")
  contributing = @pits.filter(pit => pit.thickness_mm != 0 and pit.reason is none)
  if contributing.size < 6 {
    expect reply.body == admin().get("{@path}/fits").body and times_run(:checks, since) == 0
    return
  }

  // The pits are in the order of their ids, and the sort is stable.
  expected = @pits.map(pit => pit.check(contributing)).sorted_by(((tenths, _)) => -tenths)
  expect reply.json_at("pits") == "[{expected.map(((_, text)) => copy text).join(",")}]"

  basis = Basis { vent: origin, samples: contributing.map(pit => pit.sample()) }
  if @fitted.last_items(2).any(((earlier, _)) => earlier == basis) {
    expect times_run(:fits, since) == 0
  }

  expect_reuse(edit @checked, basis, reply.text_at("checked_at"), times_run(:checks, since))
}

test "the server agrees with the model on its pits, fits, trials and checks, and when it refits" (
  actions: Actions,
) {
  set_time_limit(120s)
  with_server(() => {
    // Both start with the same pits, and just enough of them. Then the second gets one to spare.
    var model = Unit.all.map(unit => ModelDeposit {
      path: "/deposits/{post_deposit(admin(), unit.name, vent: origin).int_at("id")}",
    })

    for edit deposit in model {
      for place in 0..6 {
        deposit.record(place, if place < 4 { 100 } else { 10 })
      }

      deposit.ask()
    }

    model[1].record(6, 10)
    for action in actions {
      match action {
        :record(unit, place, depth) => model[Int(unit)].record(place, Millimeters(10 * depth))
        :relabel(unit, place) => {
          edit deposit = model[Int(unit)]
          edit pit = deposit.pits.first_where(pit => pit.place == place) else continue
          pit.label += "'"
          deposit.record(place, pit.thickness_mm)
        }
        :set_aside(unit, place) => {
          edit deposit = model[Int(unit)]
          edit pit = deposit.pits.first_where(pit => pit.place == place) else continue
          reason = "{pit.reason else "Eroded"}!"
          expect set_aside("{deposit.path}/pits/{pit.id}", reason).status() == 200
          pit.reason = reason
        }
        :bring_back(unit, place) => {
          edit deposit = model[Int(unit)]
          edit pit = deposit.pits.first_where(pit => pit.place == place) else continue
          expect admin().delete("{deposit.path}/pits/{pit.id}/aside").status() == 200
          pit.reason = none
        }
        :remove(unit, place) => {
          edit deposit = model[Int(unit)]
          at = deposit.pits.find_where(pit => pit.place == place) else continue
          expect admin().delete("{deposit.path}/pits/{deposit.pits[at].id}").status() == 204
          deposit.pits.remove(at)
        }
        :ask(unit) => model[Int(unit)].ask()
        :try_vents(unit, sites) => for site in sites { model[Int(unit)].ask(site.vent) }
        :check(unit) => model[Int(unit)].check()
        :restart => {
          kill()
          start([])
          for edit deposit in model {
            deposit.fitted.clear()
            deposit.tried.clear()
            deposit.checked.clear()
          }
        }
      }
    }

    for edit deposit in model {
      deposit.check()
      deposit.ask(Site.east.vent)
      deposit.ask()
    }
  })
}
