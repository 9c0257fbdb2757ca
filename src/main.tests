// These tests run the real server beside an empty database, on a simulated network and clock.
import json
import keys { FakeKeys }
import tasks
import server/db { Schema }
import server/scenarios {
  Reply, TestClient, anonymous, as_user, becomes_true, day, kill, start, wait,
}
import server/test_db

with scenarios

const admin_token: Str = "the admin's token for tests"

// The test database accepts any client, so its password is empty.
with Keys, KeyChecks =
  FakeKeys.with_keys([("DATABASE_URL", "".bytes), ("ADMIN_TOKEN", admin_token.bytes)])

fn with_server(scene: fn()) { test_db.run(main, database.Migrations.steps, scene) }

fn with_token(name: Str, token: Str) -> TestClient {
  as_user(name).with_header("authorization", "Bearer {token}")
}

fn admin() -> TestClient { with_token("admin", admin_token) }

fn add_account(name: Str, role: Role) -> TestClient {
  body = json.object().text("name", name).text("role", role.name).finish()
  id = admin().post("/accounts", body).int_at("id")
  with_token(name, admin().post("/accounts/{id}/token", "").text_at("token"))
}

// `rest` is the JSON of the fields after the name and the vent.
fn post_deposit(client: TestClient, name: Str, rest: Str = `"contours_mm":[100,10]`) -> Reply {
  vent = `"vent":{"easting_m":500000,"northing_m":4000000}`
  client.post("/deposits", "\{\"name\":{json.quote(name)},{vent},{rest}}")
}

test "only staff hand out tokens, and a new token ends the last one" {
  with_server(() => {
    ann = add_account("ann", :volcanologist)
    expect post_deposit(ann, "Unit A").status() == 201
    expect ann.post("/accounts/2/token", "").status() == 403
    expect admin().post("/accounts/2/token", "").status() == 201
    expect post_deposit(ann, "Unit B").status() == 401
  })
}

test "a volcanologist adds a deposit, under a name of its own" {
  with_server(() => {
    ann = add_account("ann", :volcanologist)
    added = post_deposit(ann, "Unit A")
    expect added.int_at("vent.northing_m") == 4_000_000 and added.int_at("required_pits") == 6
    expect added.json_at("contours_mm") == "[100.00,10.00]"
    expect post_deposit(ann, "Unit A").status() == 409
    expect post_deposit(add_account("bo", :researcher), "Unit B").status() == 403
    expect post_deposit(anonymous(), "Unit B").status() == 401
  })
}

test "a deposit's contours have to fall strictly, and it has to require enough pits" {
  with_server(() => {
    for rest in [
      `"contours_mm":[10,100]`,
      `"contours_mm":[10,10.0]`,
      `"contours_mm":[10,0]`,
      `"contours_mm":[10.001]`,
      `"contours_mm":[10],"required_pits":5`,
      `"contours_mm":[10],"required_pits":5001`,
    ] {
      expect post_deposit(admin(), "Unit A", rest).status() == 400
    }
  })
}

test "a researcher reads every deposit, and a stranger none" {
  with_server(() => {
    (first, second) = (post_deposit(admin(), "Unit A"), post_deposit(admin(), "Unit B"))
    bo = add_account("bo", :researcher)
    expect bo.get("/deposits/{second.int_at("id")}").body == second.body
    expect bo.get("/deposits/99").status() == 404

    page = bo.get("/deposits?limit=1")
    expect page.json_at("items") == "[{first.body}]"
    expect bo.get("/deposits?after={page.text_at("next")}").json_at("items") == "[{second.body}]"
    for path in ["/deposits", "/deposits/1"] { expect anonymous().get(path).status() == 401 }
  })
}
