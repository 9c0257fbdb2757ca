// Recording pits and changing them.
import keys { KeyChecks }
import tasks
import server/scenarios { anonymous, kill, start }
import ./helpers { add_account, add_deposit, admin, dig, pit_json, set_aside, text_of, with_server }
import ./surveys { origin }

with scenarios
with Keys, KeyChecks = helpers.secrets()

// ## Recording

test "a pit is recorded once, in its own deposit, and outlasts a restart" {
  with_server(() => {
    (unit_a, unit_b) = (add_deposit("Unit A"), add_deposit("Unit B"))
    (ann, bo) = (add_account("ann", :volcanologist), add_account("bo", :researcher))
    pit = pit_json("P1", 1_000, -200, "12.5")
    added = ann.post("{unit_a}/pits", pit)
    expect added.status() == 201 and added.json_at("thickness_mm") == "12.50"
    expect ann.post("{unit_a}/pits", pit).status() == 409
    expect bo.post("{unit_b}/pits", pit).status() == 403
    expect ann.post("/deposits/99/pits", pit).status() == 404

    kill()
    start([])
    expect bo.get("{unit_a}/pits").json_at("items") == "[{added.body}]"
    expect bo.get("{unit_b}/pits").json_at("items") == "[]"
    expect bo.get("/deposits/99/pits").status() == 404
    expect anonymous().get("{unit_a}/pits").status() == 401
    expect ann.post("{unit_b}/pits", pit).status() == 201
  })
}

test "a measurement that's out of range is refused" {
  with_server(() => {
    deposit = add_deposit("Unit A")
    for pit in [
      pit_json("", 0, 0, "1"),
      pit_json("P1", 19_500_001, 0, "1"),
      pit_json("P1", 0, -24_000_001, "1"),
      pit_json("P1", 0, 0, "-0.01"),
      pit_json("P1", 0, 0, "0.001"),
      pit_json("P1", 0, 0, "1000000.01"),
    ] {
      expect admin().post("{deposit}/pits", pit).status() == 400
    }
  })
}

test "a measurement at the ends of its ranges is kept exactly" {
  with_server(() => {
    deposit = add_deposit("Unit A")
    for i, (east_m, north_m, thickness) in [
      (20_000_000, -20_000_000, "1000000.00"),
      (-20_000_000, 20_000_000, "0.01"),
    ] {
      pit = pit_json("P{i}", east_m, north_m, thickness, origin)
      expect admin().post("{deposit}/pits", pit).status() == 201
      expect admin().get("{deposit}/pits").json_at("items.{i}") == "\{\"id\":{i + 1},{pit[1..]}"
    }
  })
}

test "pits that are sent at once are all kept, and a label only once" {
  with_server(() => {
    (deposit, labels) = (add_deposit("Unit A"), ["P1", "P1", "P2", "P3"])
    statuses = simulate(only: [], () => tasks.map_index(labels.size, i => {
      admin().post("{deposit}/pits", pit_json(labels[i], i, 0, "5")).status()
    }))

    expect statuses.sorted() == [201, 201, 201, 409]
    expect admin().get("{deposit}/pits").int_at("items.size") == 3
  })
}

test "a retry doesn't record a pit twice, even if a reply is lost" {
  with_server(() => {
    (deposit, pit) = (add_deposit("Unit A"), pit_json("P1", 0, 0, "5"))
    client = admin().with_header("idempotency-key", "k")
    _ = simulate(only: [:lost_reply], () => client.post("{deposit}/pits", pit))
    expect client.post("{deposit}/pits", pit).status() == 201
    expect admin().get("{deposit}/pits").int_at("items.size") == 1
  })
}

test "a pit that was acknowledged is kept once, whatever fails" {
  with_server(() => {
    (deposit, pit) = (add_deposit("Unit A"), pit_json("P1", 0, 0, "5"))
    earlier = admin().post("{deposit}/pits", pit_json("P0", 9, 9, "7"))
    reply = simulate(() => admin().post("{deposit}/pits", pit))

    // With no idempotency key, it's the label that keeps a retry from counting twice.
    retry = admin().post("{deposit}/pits", pit)
    expect retry.status() == 409 or (retry.status() == 201 and reply.end is not :status(201))
    listed = admin().get("{deposit}/pits")
    expect listed.int_at("items.size") == 2 and listed.json_at("items.0") == earlier.body
    expect listed.text_at("items.1.label") == "P1"
  })
}

// ## Correcting and removing

test "a pit is corrected or removed only through its own deposit, and the others stay" {
  with_server(() => {
    (unit_a, unit_b) = (add_deposit("Unit A"), add_deposit("Unit B"))
    id = admin().post("{unit_a}/pits", pit_json("P1", 0, 0, "5")).int_at("id")
    other = admin().post("{unit_a}/pits", pit_json("P2", 0, 0, "6"))
    (path, correction) = ("{unit_a}/pits/{id}", pit_json("P1", 10, 20, "50"))

    bo = add_account("bo", :researcher)
    expect bo.put(path, correction).status() == 403 and bo.delete(path).status() == 403
    expect admin().put("{unit_b}/pits/{id}", correction).status() == 404
    expect admin().delete("{unit_b}/pits/{id}").status() == 404
    expect admin().put(path, pit_json("P2", 0, 0, "5")).status() == 409

    corrected = admin().put(path, correction)
    expect corrected.json_at("thickness_mm") == "50.00"
    expect corrected.int_at("position.easting_m") == 500_010
    expect bo.get("{unit_a}/pits").json_at("items") == "[{corrected.body},{other.body}]"

    expect admin().delete(path).status() == 204
    expect admin().delete(path).status() == 404 and admin().put(path, correction).status() == 404
    expect bo.get("{unit_a}/pits").json_at("items") == "[{other.body}]"
  })
}

test "changes to different pits that are sent at once all take effect" {
  with_server(() => {
    deposit = add_deposit("Unit A")
    ids = dig(deposit, to: 2)
    (corrected, removed, added) = simulate(
      only: [],
      () => tasks.all(
        () => admin().put("{deposit}/pits/{ids[0]}", pit_json("P0", 1, 1, "7")),
        () => admin().delete("{deposit}/pits/{ids[1]}"),
        () => admin().post("{deposit}/pits", pit_json("P2", 2, 2, "8")),
      ),
    )

    expect removed.status() == 204
    expect admin().get("{deposit}/pits").json_at("items") == "[{corrected.body},{added.body}]"
  })
}

// ## Setting aside

test "a pit shows its latest reason just while it's aside, and keeps its place and label" {
  with_server(() => {
    deposit = add_deposit("Unit A")
    (pits, pit) = ("{deposit}/pits", "{deposit}/pits/{dig(deposit, to: 2)[0]}")
    before = admin().get(pits)
    expect not before.contains("aside_reason")

    expect set_aside(pit, "Eroded").text_at("aside_reason") == "Eroded"
    aside = set_aside(pit, text_of(200))
    expect aside.status() == 200 and aside.text_at("aside_reason") == text_of(200)
    expect admin().post(pits, pit_json("P0", 0, 0, "1")).status() == 409

    kill()
    start([])
    expect admin().get(pits).json_at("items") == "[{aside.body},{before.json_at("items.1")}]"
    for _ in 0..2 {
      back = admin().delete("{pit}/aside")
      expect back.status() == 200 and back.body == before.json_at("items.0")
    }

    expect admin().get(pits).body == before.body
  })
}

test "setting a pit aside and bringing it back are refused as a correction is" {
  with_server(() => {
    (unit_a, unit_b) = (add_deposit("Unit A"), add_deposit("Unit B"))
    id = dig(unit_a, to: 1)[0]
    (pit, bo) = ("{unit_a}/pits/{id}", add_account("bo", :researcher))
    aside = set_aside(pit, client: add_account("ann", :volcanologist))

    for reason in [text_of(0), text_of(201), "a\u{0}b"] {
      expect set_aside(pit, reason).status() == 400
    }

    for body in ["\{}", `{"reason":null}`] {
      expect admin().put("{pit}/aside", body).status() == 400
    }

    for (client, path, status) in [
      (bo, pit, 403),
      (anonymous(), pit, 401),
      (admin(), "{unit_b}/pits/{id}", 404),
      (admin(), "{unit_a}/pits/99", 404),
      (admin(), "/deposits/99/pits/{id}", 404),
    ] {
      expect set_aside(path, "Eroded", client).status() == status
      expect client.delete("{path}/aside").status() == status
    }

    // A correction can't say whether a pit is aside.
    correction = "\{\"aside_reason\":null,{pit_json("P0", 0, 0, "1")[1..]}"
    expect admin().put(pit, correction).status() == 400
    expect bo.get("{unit_a}/pits").json_at("items") == "[{aside.body}]"
  })
}

test "a late retry doesn't set a pit aside again, or bring it back again" {
  with_server(() => {
    deposit = add_deposit("Unit A")
    (pits, pit) = ("{deposit}/pits", "{deposit}/pits/{dig(deposit, to: 1)[0]}")
    (first, second) =
      (admin().with_header("idempotency-key", "a"), admin().with_header("idempotency-key", "b"))
    (aside, back) = (set_aside(pit, client: first), second.delete("{pit}/aside"))

    expect set_aside(pit, client: first).body == aside.body
    expect admin().get(pits).json_at("items.0") == back.body
    expect set_aside(pit).status() == 200 and second.delete("{pit}/aside").body == back.body
    expect admin().get(pits).json_at("items.0") == aside.body
  })
}

test "a pit that's corrected and set aside at once gets both changes" {
  with_server(() => {
    deposit = add_deposit("Unit A")
    pit = "{deposit}/pits/{dig(deposit, to: 1)[0]}"
    _ = simulate(
      only: [],
      () => tasks.all(
        () => set_aside(pit, "Eroded"),
        () => admin().put(pit, pit_json("P0", 1, 1, "7")),
      ),
    )

    listed = admin().get("{deposit}/pits")
    expect listed.text_at("items.0.aside_reason") == "Eroded"
    expect listed.json_at("items.0.thickness_mm") == "7.00"
  })
}
