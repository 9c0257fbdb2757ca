// When fits, trials and checks are reused, and who waits for them.
import json
import keys { KeyChecks }
import tasks
import server/scenarios { checkpoint, day, kill, start, wait }
import server/slots
import server/test_db
import ../contours
import ../database
import ../main
import ../measures { Position, Sample }
import ../pits
import ../reuse { Job }
import ../thinning
import ./helpers {
  add_account, add_deposit, add_survey, admin, column, dig, has_bearing, is_near, pit_json,
  post_deposit, set_aside, times_run, trial_of, with_server,
}
import ./surveys { twelve_pits, usual_vent }

with scenarios
with Keys, KeyChecks = helpers.secrets()

// ## Fits

test "a fit is reused, whatever the reader and the thicknesses" {
  with_server(() => {
    (deposit, bo) = (add_deposit("Unit A"), add_account("bo", :researcher))
    _ = dig(deposit)
    since = checkpoint()
    first = admin().get("{deposit}/fits")
    wait(day * 40)
    expect bo.get("{deposit}/fits").body == first.body
    expect bo.get("{deposit}/fits?contours_mm=3").text_at("fitted_at") == first.text_at("fitted_at")
    expect times_run(:fits, since) == 1
  })
}

test "a new label keeps the fit, and is listed" {
  with_server(() => {
    deposit = add_deposit("Unit A")
    (pit, fits) = ("{deposit}/pits/{dig(deposit)[0]}", "{deposit}/fits")
    before = admin().get(fits)

    wait(1m)
    expect admin().put(pit, pit_json("renamed", -1_600, 0, "100")).status() == 200
    after = admin().get(fits)
    expect after.text_at("contributing_pits.0.label") == "renamed"
    expect after.body == before.body.replace(`"P0"`, `"renamed"`)
  })
}

test "correcting or removing a pit that stays at zero keeps the fit" {
  with_server(() => {
    deposit = add_deposit("Unit A")
    id = admin().post("{deposit}/pits", pit_json("bare", 9_000, 0, "0")).int_at("id")
    _ = dig(deposit)
    (pit, fits) = ("{deposit}/pits/{id}", "{deposit}/fits")
    before = admin().get(fits)

    wait(1m)
    expect admin().put(pit, pit_json("moved", -700, 300, "0")).status() == 200
    expect admin().get(fits).body == before.body
    expect admin().delete(pit).status() == 204
    expect admin().get(fits).body == before.body
  })
}

test "deposits with the same pits get their own fits, around their own vents" {
  with_server(() => {
    // The pits' isopachs are centered 600 and 1,200 m west of the usual vent.
    western_vent = Position { ..usual_vent, easting_m: usual_vent.easting_m - 1_800 }
    expect post_deposit(admin(), "Unit A").status() == 201
    expect post_deposit(admin(), "Unit B", vent: western_vent).status() == 201
    _ = (dig("/deposits/1"), dig("/deposits/2"))

    (unit_a, unit_b) = (admin().get("/deposits/1/fits"), admin().get("/deposits/2/fits"))
    expect has_bearing(unit_a, 2_700) and has_bearing(unit_b, 900)
    expect unit_a.json_at("vent") == `{"easting_m":500000,"northing_m":4000000}`
    expect unit_b.json_at("vent") == `{"easting_m":498200,"northing_m":4000000}`

    wait(1m)
    expect admin().get("/deposits/1/fits").body == unit_a.body
    expect admin().get("/deposits/2/fits").body == unit_b.body
  })
}

type PitChange = added | thickened | moved | removed

test "a changed pit refits its own deposit, and no other" {
  change = each(PitChange.all)
  with_server(() => {
    (unit_a, unit_b) = (add_deposit("Unit A"), add_deposit("Unit B"))
    _ = (dig(unit_a), dig(unit_b))

    // This pit disagrees with the others, so even removing it moves the axis.
    id = admin().post("{unit_a}/pits", pit_json("odd", -1_500, 900, "60")).int_at("id")
    pit = "{unit_a}/pits/{id}"
    (old_a, old_b) = (admin().get("{unit_a}/fits"), admin().get("{unit_b}/fits"))

    wait(1m)
    since = checkpoint()
    reply = match change {
      :added => admin().post("{unit_a}/pits", pit_json("new", -2_000, 1_500, "40"))
      :thickened => admin().put(pit, pit_json("odd", -1_500, 900, "300"))
      :moved => admin().put(pit, pit_json("odd", -1_500, -900, "60"))
      :removed => admin().delete(pit)
    }

    expect reply.status() < 300

    expect admin().get("{unit_b}/fits").body == old_b.body and times_run(:fits, since) == 0
    new_a = admin().get("{unit_a}/fits")
    expect times_run(:fits, since) == 1 and new_a.json_at("axis") != old_a.json_at("axis")
    expect new_a.json_at("contributing_pits") == admin().get("{unit_a}/pits").json_at("items")

    // A restart empties the cache, so this is what the pits give with no cache at all.
    kill()
    start([])
    expect admin().get("{unit_a}/fits").json_at("contours") == new_a.json_at("contours")
  })
}

test "undoing one correction brings its fit back, but older fits aren't kept" {
  with_server(() => {
    deposit = add_deposit("Unit A")
    (pit, since) = ("{deposit}/pits/{dig(deposit)[2]}", checkpoint())
    for (thickness, fit_count) in [
      ("100", 1),
      ("300", 2),
      ("100", 2),
      ("500", 3),
      ("100", 3),
      ("300", 4),
    ] {
      expect admin().put(pit, pit_json("P2", -600, 500, thickness)).status() == 200
      expect admin().get("{deposit}/fits").status() == 200 and times_run(:fits, since) == fit_count
    }
  })
}

// ## Trials and checks

test "a trial is reused with other contours" {
  with_server(() => {
    (path, since) = (trial_of(add_survey(twelve_pits), 0, -1_500), checkpoint())
    first = admin().get(path)
    expect has_bearing(first, 834) and first.json_at("misfit") == "0.414"

    wait(1m)
    second = admin().get("{path}&contours_mm=50")
    expect second.text_at("fitted_at") == first.text_at("fitted_at")
      and times_run(:fits, since) == 1
    expect second.int_at("contours.size") == 1
    expect is_near(second, "contours.0.ellipse.semi_major_m", 10_942.0)
  })
}

test "a trial is fitted again when a pit is set aside" {
  with_server(() => {
    deposit = add_survey(twelve_pits)
    before = admin().get(trial_of(deposit, 0, 2_000))

    wait(1m)
    aside = set_aside("{deposit}/pits/6")
    after = admin().get(trial_of(deposit, 0, 2_000))
    expect after.text_at("fitted_at") > before.text_at("fitted_at")
    expect after.int_at("contributing_pits.size") == 11 and after.json_at("misfit") == "0.478"
    expect after.json_at("pits_aside") == "[{aside.body}]"
  })
}

test "trials cost a deposit neither its fit nor its checks, and another not even its trial" {
  with_server(() => {
    (unit_a, unit_b) = (add_survey(twelve_pits), add_survey(twelve_pits, name: "Unit B"))
    paths: List<Text> = ["{unit_a}/fits", "{unit_a}/checks", trial_of(unit_b, 0, 1_000)]
    before = paths.map(path => copy admin().get(path).body)
    for northing_m in 1_000..=5_000 by 1_000 {
      wait(1m)
      expect admin().get(trial_of(unit_a, 0, northing_m)).status() == 200
    }

    expect paths.map(path => copy admin().get(path).body) == before
  })
}

test "checks of other pits don't cost a deposit the fit that it comes back to" {
  with_server(() => {
    deposit = add_survey(twelve_pits)
    before = admin().get("{deposit}/fits")
    for id in 1..=3 {
      wait(1m)
      expect set_aside("{deposit}/pits/{id}").status() == 200
      expect admin().get("{deposit}/checks").status() == 200
      expect admin().delete("{deposit}/pits/{id}/aside").status() == 200
    }

    expect admin().get("{deposit}/fits").body == before.body
  })
}

// ## Readers who race a change

test "readers who race a correction get the old fit or the new, and never a mix" {
  with_server(() => {
    deposit = add_deposit("Unit A")
    (pit, fits) = ("{deposit}/pits/{dig(deposit)[2]}", "{deposit}/fits")
    since = checkpoint()
    replies = simulate(only: [], () => tasks.map_index(4, i => {
      if i == 0 {
        expect admin().put(pit, pit_json("P2", -600, 500, "300")).status() == 200
      }

      admin().get(fits)
    }))

    expect replies[0].json_at("contributing_pits.2.thickness_mm") == "300.00"
    for reply in replies {
      is_old = reply.json_at("contributing_pits.2.thickness_mm") == "100.00"
      expect is_old == (reply.int_at("axis.bearing_tenths") == 2_700)
      expect is_old or reply.body == replies[0].body
    }

    expect admin().get(fits).body == replies[0].body and times_run(:fits, since) <= 2
  })
}

test "a fit that came back with an undo outlasts a slow reader of the pits before it" {
  with_server(() => {
    deposit = add_deposit("Unit A")
    (pit, fits) = ("{deposit}/pits/{dig(deposit)[2]}", "{deposit}/fits")
    for thickness in ["100", "300"] {
      expect admin().put(pit, pit_json("P2", -600, 500, thickness)).status() == 200
      expect admin().get(fits).status() == 200
    }

    expect admin().put(pit, pit_json("P2", -600, 500, "500")).status() == 200
    wait(1m)
    (_, undone) = simulate(
      only: [],
      () => tasks.all(
        () => admin().get(fits),
        () => {
          expect admin().put(pit, pit_json("P2", -600, 500, "100")).status() == 200
          admin().get(fits)
        },
      ),
    )

    expect admin().get(fits).text_at("fitted_at") == undone.text_at("fitted_at")
  })
}

test "readers who race a pit's setting aside share the old checks or the new, and never a mix" {
  with_server(() => {
    deposit = add_deposit("Unit A")
    (pit, checks) = ("{deposit}/pits/{dig(deposit, to: 7)[2]}", "{deposit}/checks")
    since = checkpoint()
    replies = simulate(only: [], () => tasks.map_index(4, i => {
      if i == 0 { expect set_aside(pit).status() == 200 }
      admin().get(checks)
    }))

    // With that pit aside, too few are left to try any.
    expect replies[0].contains("aside_reason")
    for reply in replies {
      is_old = not reply.contains("aside_reason")
      expect column(reply, "score").all(shown => (shown != "null") == is_old)
      expect is_old or reply.body == replies[0].body
    }

    expect admin().get(checks).body == replies[0].body and times_run(:checks, since) <= 2
  })
}

test "readers who try vents at once each get their own, from the old pits or the new" {
  with_server(() => {
    deposit = add_deposit("Unit A")
    pit = "{deposit}/pits/{dig(deposit)[2]}"
    vents = [0, 300, 300, 600].map(north_m => Position {
      ..usual_vent,
      northing_m: usual_vent.northing_m + north_m,
    })

    (_, replies) = simulate(
      only: [],
      () => tasks.all(
        () => set_aside(pit),
        () => tasks.map_index(vents.size, i => {
          admin().get(trial_of(deposit, vents[i].easting_m, vents[i].northing_m))
        }),
      ),
    )

    for i, reply in replies {
      samples = json.decode<List<pits.SavedPit>>(reply.json_at("contributing_pits"))
        .map(saved => Sample { position: saved.position, thickness_mm: saved.thickness_mm })
      fresh = contours.draw(thinning.fit(vents[i], samples), vents[i], samples, [100, 10])
      expect reply.json_at("vent") == json.encode(vents[i])
      expect reply.json_at("contours") == json.encode(fresh)
    }

    // Those who tried the same vent on the same pits shared one fit.
    expect replies[1].json_at("pits_aside") != replies[2].json_at("pits_aside")
      or replies[1].body == replies[2].body
  })
}

// ## Waiting

// A fit takes no simulated time, so a task beside the server stands in for a slow job. It holds the
// first deposit's turn at that job from the start.
fn serve_with_slow_job(job: Job, job_time: Duration) -> u8 {
  with slots.Slots = slots.SlotTable.new() {
    (exit_code, _) = tasks.all(main.main, () => {
      _ = reuse.in_turn(job, 1, () => tasks.sleep(job_time)) catch _ { panic("the turn is free") }
    })

    exit_code
  }
}

fn path_of(job: Job, deposit: Str) -> Text {
  match job {
    :fit => "{deposit}/fits"
    :trial => trial_of(deposit, 0, 0)
    :check => "{deposit}/checks"
  }
}

test "a reader waits 20 s for the same job on the same deposit, and nobody else waits" {
  slow = each(Job.all)
  (job_time, status, waited) = each((19s, 200, 19s), (25s, 503, 20s))
  began = Clock.monotonic()
  test_db.run(() => serve_with_slow_job(slow, job_time), database.Migrations.steps, () => {
    (unit_a, unit_b) = (add_deposit("Unit A"), add_deposit("Unit B"))
    _ = (dig(unit_a), dig(unit_b))
    for job in Job.all {
      expect admin().get(path_of(job, unit_b)).status() == 200
      if job != slow { expect admin().get(path_of(job, unit_a)).status() == 200 }
    }

    // Giving the deposit's own vent isn't a trial.
    own_vent = trial_of(unit_a, usual_vent.easting_m, usual_vent.northing_m)
    if slow != :fit { expect admin().get(own_vent).status() == 200 }
    expect Clock.monotonic() - began < 1s

    patient = admin().with_timeout(1m)
    expect patient.get(path_of(slow, unit_a)).status() == status
    expect waited <= Clock.monotonic() - began < waited + 1s

    again = patient.get(path_of(slow, unit_a))
    match slow {
      :fit => expect again.int_at("axis.bearing_tenths") == 2_700
      :trial => expect again.text_at("status") == "fitted"
      :check => expect again.text_at("status") == "checked"
    }
  })
}
