// A read under /deposits refuses the query names that it doesn't take.
import keys { KeyChecks }
import url
import server/scenarios { Reply, anonymous }
import ./helpers { add_deposit, add_survey, admin, pit_json, trial_of, with_server, with_token }
import ./surveys { twelve_pits }

with scenarios
with Keys, KeyChecks = helpers.secrets()

fn refuses_name(reply: Reply, name: Str) -> Bool {
  reply.status() == 400
    and reply.text_at("code") == "unknown_name"
    and reply.text_at("field") == name
}

test "a misspelled query is refused, once its caller is signed in" {
  with_server(() => {
    deposit = add_survey(twelve_pits)
    for (path, name) in [
      ("/deposits/1/fits?vent_easting=0&vent_northing=2000", "vent_easting"),
      ("/deposits/1/fits?contours_mm=50&contour_mm=5", "contour_mm"),
      ("/deposits/1/checks?vent_easting_m=0&vent_northing_m=2000", "vent_easting_m"),
      ("/deposits/1/pits?limit=2", "limit"),
      ("/deposits?limt=1", "limt"),
    ] {
      expect refuses_name(admin().get(path), name) and anonymous().get(path).status() == 401
    }

    expect admin().get("/deposits?limit=1").status() == 200
    expect admin().get("{trial_of(deposit, 0, 2_000)}&contours_mm=50&contours_mm=5").status() == 200
  })
}

test "a name is decoded, and is refused ahead of a bad value or a missing deposit" {
  with_server(() => {
    deposit = add_deposit("Unit A")
    expect admin().get("{deposit}/fits?&contours%5Fmm=5&").status() == 200
    expect refuses_name(admin().get("{deposit}/fits?vent_easting_m=0&north=9"), "north")
    expect refuses_name(admin().get("/deposits?limit=0&limt=1"), "limt")
    expect refuses_name(admin().get("/deposits/99?full=1"), "full")
    expect admin().call("HEAD", "{deposit}?full=1", "").status() == 400
    expect with_token("eve", "x".repeat(40)).get("/deposits?limt=1").status() == 401

    // Other routes still ignore their queries.
    expect admin().post("{deposit}/pits?x=1", pit_json("P1", 0, 0, "5")).status() == 201
    expect anonymous().get("/healthz?x=1").status() == 200
  })
}

// Each has a query that it takes, with every name that it knows.
table Reading | path: Str            | query: Str {
  list        | "/deposits"          | "limit=1&after="
  deposit     | "/deposits/1"        | ""
  pits        | "/deposits/1/pits"   | ""
  fits        | "/deposits/1/fits"   | "contours_mm=5&vent_easting_m=0&vent_northing_m=9"
  checks      | "/deposits/1/checks" | ""
}

type Word = Text where 1 <= it.size <= 20, it.bytes.all(byte => byte is ' '..='~')

test "each read refuses the first name that it doesn't take, even another route's" (drawn: Word) {
  with_server(() => {
    _ = add_deposit("Unit A")
    known =
      Reading.all.flat_map(reading => url.parse_query(reading.query).map(param => copy param.name))
    for reading in Reading.all {
      valid = "{reading.path}?{reading.query}"
      expect admin().get(valid).status() == 200
      for name in known + ["deposit_id", "Limit", "contours_mm[]", copy drawn] {
        if url.find_param(reading.query, name) is not none { continue }
        sent = name.percent_encode()
        expect refuses_name(admin().get("{valid}&{sent}=1&also=2"), name)
        expect refuses_name(admin().get("{reading.path}?{sent}&{reading.query}"), name)
      }

      expect anonymous().get("{valid}&also=2").status() == 401
    }
  })
}
