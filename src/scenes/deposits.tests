// Adding deposits and reading them.
import keys { KeyChecks }
import server/scenarios { anonymous }
import ./helpers {
  add_account, add_deposit, admin, dig, pit_json, post_deposit, text_of, with_server,
}

with scenarios
with Keys, KeyChecks = helpers.secrets()

test "a volcanologist adds a deposit, under a name of its own" {
  with_server(() => {
    ann = add_account("ann", :volcanologist)
    added = post_deposit(ann, "Unit A")
    expect added.int_at("vent.northing_m") == 4_000_000 and added.int_at("required_pits") == 6
    expect added.json_at("contours_mm") == "[100.00,10.00]"
    expect post_deposit(ann, "Unit A").status() == 409
    expect post_deposit(add_account("bo", :researcher), "Unit B").status() == 403
    expect post_deposit(anonymous(), "Unit B").status() == 401
  })
}

test "a deposit's contours have to fall strictly, and it has to require enough pits" {
  with_server(() => {
    for rest in [
      `"contours_mm":[10,100]`,
      `"contours_mm":[10,10.0]`,
      `"contours_mm":[10,0]`,
      `"contours_mm":[10.001]`,
      `"contours_mm":[10],"required_pits":5`,
      `"contours_mm":[10],"required_pits":5001`,
    ] {
      expect post_deposit(admin(), "Unit A", rest).status() == 400
    }
  })
}

// Returns this many thicknesses, falling to 1 mm.
fn falling(count: Int) -> List<Text> { List.filled_by(count, i => "{count - i}") }

test "a list has up to 100 contours, in a deposit or in a query" {
  with_server(() => {
    (most, too_many) = (falling(100), falling(101))
    expect post_deposit(admin(), "Unit A", "\"contours_mm\":[{too_many.join(",")}]").status() == 400
    expect post_deposit(admin(), "Unit A", "\"contours_mm\":[{most.join(",")}]").status() == 201

    _ = dig("/deposits/1")
    (fits, also) = ("/deposits/1/fits", "&contours_mm=")
    usual = admin().get(fits)
    expect usual.int_at("contours.size") == 100
    expect admin().get("{fits}?contours_mm={most.join(also)}").body == usual.body
    expect admin().get("{fits}?contours_mm={too_many.join(also)}").status() == 400
  })
}

test "a name has up to 200 characters and a label up to 100, and each is compared exactly" {
  with_server(() => {
    for name in [text_of(0), text_of(201)] { expect post_deposit(admin(), name).status() == 400 }
    deposit = add_deposit(text_of(200))
    expect admin().get(deposit).text_at("name") == text_of(200)

    expect admin().post("{deposit}/pits", pit_json(text_of(101), 0, 0, "1")).status() == 400
    id = admin().post("{deposit}/pits", pit_json(text_of(100), 0, 0, "1")).int_at("id")
    expect admin().put("{deposit}/pits/{id}", pit_json(text_of(101), 0, 0, "1")).status() == 400
    expect admin().get("{deposit}/pits").text_at("items.0.label") == text_of(100)

    for text in ["Unit A", "unit a", "Unit A "] {
      expect post_deposit(admin(), text).status() == 201
      expect admin().post("{deposit}/pits", pit_json(text, 0, 0, "1")).status() == 201
    }
  })
}

test "a researcher reads every deposit, and a stranger none" {
  with_server(() => {
    (first, second) = (post_deposit(admin(), "Unit A"), post_deposit(admin(), "Unit B"))
    bo = add_account("bo", :researcher)
    expect bo.get("/deposits/{second.int_at("id")}").body == second.body
    expect bo.get("/deposits/99").status() == 404

    page = bo.get("/deposits?limit=1")
    expect page.json_at("items") == "[{first.body}]"
    expect bo.get("/deposits?after={page.text_at("next")}").json_at("items") == "[{second.body}]"
    for path in ["/deposits", "/deposits/1"] { expect anonymous().get(path).status() == 401 }
  })
}
