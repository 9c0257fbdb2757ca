// What the scenes in this folder share. A scene runs the real server beside an empty database, on a
// simulated network and clock.
import json
import keys { FakeKeys }
import server/scenarios { Checkpoint, Reply, TestClient, as_user }
import server/test_db
import ../access { Role }
import ../database
import ../main
import ../measures { Position }
import ./surveys { Measured, origin, usual_vent, westward_pits }

// ## The server and its callers

const admin_token: Str = "the admin's token for tests"

// Each file of scenes provides these. The test database accepts any client, so its password is
// empty.
pub fn secrets() -> FakeKeys {
  FakeKeys.with_keys([("DATABASE_URL", "".bytes), ("ADMIN_TOKEN", admin_token.bytes)])
}

pub fn with_server(scene: fn()) { test_db.run(main.main, database.Migrations.steps, scene) }

pub fn with_token(name: Str, token: Str) -> TestClient {
  as_user(name).with_header("authorization", "Bearer {token}")
}

pub fn admin() -> TestClient { with_token("admin", admin_token) }

pub fn add_account(name: Str, role: Role) -> TestClient {
  body = json.object().text("name", name).text("role", role.name).finish()
  id = admin().post("/accounts", body).int_at("id")
  with_token(name, admin().post("/accounts/{id}/token", "").text_at("token"))
}

// ## Requests

const usual_contours: Str = `"contours_mm":[100,10]`

// `rest` is the JSON of the fields after the name and the vent.
pub fn post_deposit(
  client: TestClient,
  name: Str,
  rest: Str = usual_contours,
  vent: Position = usual_vent,
) -> Reply {
  client.post("/deposits", "\{\"name\":{json.quote(name)},\"vent\":{json.encode(vent)},{rest}}")
}

// Returns the new deposit's path.
pub fn add_deposit(name: Str) -> Text { "/deposits/{post_deposit(admin(), name).int_at("id")}" }

// The pit's place is given from the vent.
pub fn pit_json(
  label: Str,
  east_m: Int,
  north_m: Int,
  thickness_mm: Str,
  vent: Position = usual_vent,
) -> Text {
  position = json.object()
    .int("easting_m", vent.easting_m + east_m)
    .int("northing_m", vent.northing_m + north_m)
  fields = "\"position\":{position.finish()},\"thickness_mm\":{thickness_mm}"
  "\{\"label\":{json.quote(label)},{fields}}"
}

// Records some of `westward_pits`, each labeled by its place in that list, and returns their ids.
pub fn dig(deposit: Str, from: Int = 0, to: Int = 8) -> List<Int> {
  var ids = List<Int>()
  for i in from..to {
    (east_m, north_m, thickness) = westward_pits[i]
    ids.push(
      admin().post("{deposit}/pits", pit_json("P{i}", east_m, north_m, thickness)).int_at("id")
    )
  }

  ids
}

// Adds a deposit with these pits, and returns its path.
pub fn add_survey(
  measured: [Measured],
  vent: Position = origin,
  name: Str = "Unit A",
  rest: Str = usual_contours,
) -> Text {
  deposit = "/deposits/{post_deposit(admin(), name, rest, vent).int_at("id")}"
  for i, (east_m, north_m, thickness) in measured {
    expect admin()
        .post("{deposit}/pits", pit_json("P{i + 1}", east_m, north_m, thickness, vent))
        .status()
      == 201
  }

  deposit
}

// `pit` is its path.
pub fn set_aside(
  pit: Str,
  reason: Str = "Position in doubt",
  client: TestClient = admin(),
) -> Reply {
  client.put("{pit}/aside", json.object().text("reason", reason).finish())
}

// Returns the path of a trial.
pub fn trial_of(deposit: Str, easting_m: Int, northing_m: Int) -> Text {
  "{deposit}/fits?vent_easting_m={easting_m}&vent_northing_m={northing_m}"
}

// Each of these characters takes four bytes.
pub fn text_of(char_count: Int) -> Text { "🌋".repeat(char_count) }

// ## Replies

pub fn has_bearing(fits: Reply, tenths: Int) -> Bool {
  (fits.int_at("axis.bearing_tenths") - tenths + 5).floor_mod(3_600) <= 10
}

// Whether the length at this path is within 2% of what's expected.
pub fn is_near(fits: Reply, path: Str, expected_m: F64) -> Bool {
  fits.json_at(path).to_float() is some(shown_m) and (shown_m / expected_m - 1.0).abs() <= 0.02
}

pub fn have_same_numbers(fits: Reply, other: Reply) -> Bool {
  ["axis", "misfit", "contours"].all(field => fits.json_at(field) == other.json_at(field))
}

// Returns one field of each pit that's listed, as JSON.
pub fn column(checks: Reply, field: Str) -> List<Text> {
  listed = json.parse(checks.body) catch _ { panic("a reply is JSON") }
  pits = listed.at("pits").items() catch _ { panic("it has pits") }
  pits.map(pit => Text(pit.at(field).json()))
}

// ## The server's log

// The slow work that the server logs. A trial counts among the fits.
pub table Work | logged: Str {
  fits         | "fitted deposit"
  checks       | "checked deposit"
}

pub fn times_run(work: Work, since: Checkpoint) -> Int {
  since.log_lines().count(line => line.contains(work.logged))
}
