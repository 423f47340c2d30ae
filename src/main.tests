// These scenes run the real server on a simulated network, disk and clock.
import server/access_test { Customer }
import server/request_search
import server/scenarios { anonymous }
import ./scene { admin_settings, log_in, sign_up }

fn with_server(scene: fn()) { scenarios.run(main, settings: admin_settings, scene) }

test "only an admin gives a role" with scenarios {
  with_server(() => {
    (admin, ann) = (log_in("admin"), sign_up("ann"))
    path = "/roles/{ann.id}"
    expect anonymous().put(path, `{"role":"panel"}`).status() == 401
    expect ann.client.put(path, `{"role":"panel"}`).status() == 403
    expect admin.put("/roles/nobody", `{"role":"panel"}`).status() == 404
    expect admin.put(path, `{"role":"airline"}`).status() == 400
    expect admin.put(path, `{"role":"airline","airline":"abc"}`).status() == 400
    expect ann.client.get("/me/role").text_at("role") == "resident"
    expect admin.put(path, `{"role":"airline","airline":"ABC"}`).status() == 200
    expect ann.client.get("/me/role").text_at("airline") == "ABC"
  })
}

// A customer is one resident. The next tests find each route by themselves.
fn set_up_customer(name: Str) -> Customer {
  (resident, spare, admin) = (sign_up(name), log_in(name), log_in("admin"))
  _ = admin.put("/roles/{resident.id}", `{"role":"resident"}`)
  Customer {
    people: [resident.client],
    staff: [admin],
    staff_only: ["/roles/*"],
    leavers: [(spare, spare.new_request("POST", "/logout", ""))],
  }
}

test "each route keeps residents apart" with scenarios {
  set_time_limit(5m)
  access_test.run(with_server, set_up_customer)
}

test "no sequence of requests breaks a rule" (seed: request_search.Seed) with scenarios {
  request_search.run(with_server, seed, set_up_customer)
}
