// Tokens, and what each role may do.
import keys { KeyChecks }
import server/access_test { Customer }
import server/scenarios
import ./helpers {
  add_account, admin, dig, pit_json, post_deposit, set_aside, with_server, with_token,
}

with scenarios
with Keys, KeyChecks = helpers.secrets()

test "only staff hand out tokens, and a new token ends the last one" {
  with_server(() => {
    ann = add_account("ann", :volcanologist)
    expect post_deposit(ann, "Unit A").status() == 201
    expect ann.post("/accounts/2/token", "").status() == 403
    expect admin().post("/accounts/2/token", "").status() == 201
    expect post_deposit(ann, "Unit B").status() == 401
  })
}

test "a token for the admin's account is a second one, and ADMIN_TOKEN still signs in" {
  with_server(() => {
    issued = admin().post("/accounts/1/token", "")
    expect issued.status() == 201
    expect with_token("second", issued.text_at("token")).get("/deposits").status() == 200
    expect admin().get("/deposits").status() == 200
  })
}

fn set_up_team(name: Str) -> Customer {
  (ann, bo) = (add_account(name, :volcanologist), add_account("{name}'s reader", :researcher))
  deposit = "/deposits/{post_deposit(ann, name).int_at("id")}"
  pit = "{deposit}/pits/{dig(deposit)[0]}"
  _ = ann.put(pit, pit_json(name, -1_600, 0, "90"))
  _ = set_aside(pit, client: ann)
  _ = (ann.get("{deposit}/fits"), ann.get("{deposit}/checks"))
  Customer {
    people: [ann, bo],
    staff: [admin()],
    staff_only: ["/accounts/*"],
    refused: [(bo, "POST PUT PATCH DELETE /*")],
  }
}

// This finds each route by itself, so it covers those that are added later.
test "a researcher can't write, and only staff manage accounts" {
  set_time_limit(5m)
  access_test.run(with_server, set_up_team, [:shared("/deposits/*")])
}
