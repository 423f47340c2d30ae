// These scenes run the real server on a simulated network, disk and clock.
import json
import server/access_test { Customer }
import server/request_search
import server/scenarios { anonymous }
import ./samples { eastbound }
import ./scene { add_corridor, admin_settings, hire, log_in, sign_up }

fn with_server(scene: fn()) { scenarios.run(main, settings: admin_settings, scene) }

test "only an admin gives a role" with scenarios {
  with_server(() => {
    (admin, ann) = (log_in("admin"), sign_up("ann"))
    path = "/roles/{ann.id}"
    expect anonymous().put(path, `{"role":"panel"}`).status() == 401
    expect ann.client.put(path, `{"role":"panel"}`).status() == 403
    expect admin.put("/roles/nobody", `{"role":"panel"}`).status() == 404
    expect admin.put(path, `{"role":"airline"}`).status() == 400
    expect admin.put(path, `{"role":"airline","airline":"abc"}`).status() == 400
    expect ann.client.get("/me/role").text_at("role") == "resident"
    expect admin.put(path, `{"role":"airline","airline":"ABC"}`).status() == 200
    expect ann.client.get("/me/role").text_at("airline") == "ABC"
  })
}

test "an officer records corridors, and residents read them a page at a time" with scenarios {
  with_server(() => {
    (officer, ann) = (hire("officer", :officer), sign_up("ann").client)
    body = json.encode(eastbound())
    expect ann.post("/corridors", body).status() == 403
    expect officer.post("/corridors", body.replace("20000", "0")).status() == 400
    expect officer.post("/corridors", body.replace("-3000", "3000")).status() == 400

    (older, newer) = (add_corridor(officer), add_corridor(officer))
    expect ann.get("/corridors/{older}").json_at("corridor") == body
    first = ann.get("/corridors?limit=1")
    expect first.text_at("items.0.id") == newer
    expect ann.get("/corridors?from={first.text_at("next")}").text_at("items.0.id") == older
  })
}

fn with_staff(scene: fn()) {
  with_server(() => {
    _ = hire("officer", :officer)
    scene()
  })
}

// A customer is one resident. The next tests find each route by themselves.
fn set_up_customer(name: Str) -> Customer {
  (resident, spare, admin) = (sign_up(name), log_in(name), log_in("admin"))
  _ = admin.put("/roles/{resident.id}", `{"role":"resident"}`)
  officer = log_in("officer")
  _ = add_corridor(officer)
  Customer {
    people: [resident.client],
    staff: [admin, officer],
    staff_only: ["/roles/*", "POST /corridors"],
    leavers: [(spare, spare.new_request("POST", "/logout", ""))],
  }
}

test "each route keeps residents apart" with scenarios {
  set_time_limit(5m)
  access_test.run(with_staff, set_up_customer, [:shared("GET /corridors/*")])
}

test "no sequence of requests breaks a rule" (seed: request_search.Seed) with scenarios {
  request_search.run(with_staff, seed, set_up_customer)
}
