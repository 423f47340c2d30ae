// These scenes run the real server on a simulated network, disk and clock.
import json
import server/access_test { Customer }
import server/request_search
import server/scenarios { anonymous, kill, start }
import server/two_worlds
import ./samples { eastbound, fix, on_course, point, second, straying }
import ./scene {
  add_corridor, add_flight, admin_settings, airline, complain, hire, log_in, sign_up,
}

fn with_server(scene: fn()) { scenarios.run(main, settings: admin_settings, scene) }

test "only an admin gives a role" with scenarios {
  with_server(() => {
    (admin, ann) = (log_in("admin"), sign_up("ann"))
    path = "/roles/{ann.id}"
    expect anonymous().put(path, `{"role":"panel"}`).status() == 401
    expect ann.client.put(path, `{"role":"panel"}`).status() == 403
    expect admin.put("/roles/nobody", `{"role":"panel"}`).status() == 404
    expect admin.put(path, `{"role":"airline"}`).status() == 400
    expect admin.put(path, `{"role":"airline","airline":"abc"}`).status() == 400
    expect ann.client.get("/me/role").text_at("role") == "resident"
    expect admin.put(path, `{"role":"airline","airline":"ABC"}`).status() == 200
    expect ann.client.get("/me/role").text_at("airline") == "ABC"
  })
}

test "an officer records corridors, and residents read them a page at a time" with scenarios {
  with_server(() => {
    (officer, ann) = (hire("officer", :officer), sign_up("ann").client)
    body = json.encode(eastbound())
    expect ann.post("/corridors", body).status() == 403
    expect officer.post("/corridors", body.replace("20000", "0")).status() == 400
    expect officer.post("/corridors", body.replace("-3000", "3000")).status() == 400

    (older, newer) = (add_corridor(officer), add_corridor(officer))
    expect ann.get("/corridors/{older}").json_at("corridor") == body
    first = ann.get("/corridors?limit=1")
    expect first.text_at("items.0.id") == newer
    expect ann.get("/corridors?from={first.text_at("next")}").text_at("items.0.id") == older
  })
}

test "a supplied track is tested, and outlasts a crash" with scenarios {
  with_server(() => {
    officer = hire("officer", :officer)
    strayed = add_flight(officer, "ABC1", straying()).text_at("id")
    kept = add_flight(officer, "ABC2", on_course()).text_at("id")
    kill()
    start([])

    found = officer.get("/flights/{strayed}")
    expect found.text_at("findings.0.low_pass.checkpoint") == "School"
    expect found.int_at("findings.1.first_fix.east") == 7500
    expect officer.get("/flights/{strayed}/track").json_at("track") == json.encode(straying())
    expect officer.get("/flights").int_at("items.size") == 2
    for (deviated, id) in [(true, strayed), (false, kept)] {
      listed = officer.get("/flights?deviated={deviated}")
      expect listed.int_at("items.size") == 1 and listed.text_at("items.0.id") == id
    }
  })
}

test "an empty, unordered or overlong track is refused" with scenarios {
  with_server(() => {
    officer = hire("officer", :officer)
    expect add_flight(officer, "ABC1", []).status() == 400
    for next in [-1, 0, 3601] {
      expect add_flight(officer, "ABC1", [fix(0, 0, 0, 0), fix(next, 0, 0, 0)]).status() == 400
    }
  })
}

test "a departure can be supplied again only after it's withdrawn" with scenarios {
  with_server(() => {
    officer = hire("officer", :officer)
    id = add_flight(officer, "ABC1", straying()).text_at("id")
    expect add_flight(officer, "ABC1", straying()[3..]).status() == 409
    expect officer.delete("/flights/{id}").status() == 204
    expect add_flight(officer, "ABC1", straying()[3..]).status() == 201
  })
}

test "an airline sees only its own flights" with scenarios {
  with_server(() => {
    id = add_flight(hire("officer", :officer), "ABC1", straying()).text_at("id")
    (own, rival) = (hire("own", airline("ABC")), hire("rival", airline("XYZ")))
    for path in ["/flights/{id}", "/flights/{id}/track"] {
      expect own.get(path).status() == 200 and rival.get(path).status() == 404
    }

    expect rival.get("/flights").status() == 403
    expect own.delete("/flights/{id}").status() == 403
  })
}

test "a complaint is read only by its resident and by officers" with scenarios {
  with_server(() => {
    (ann, officer) = (sign_up("ann").client, hire("officer", :officer))
    id = complain(ann, second(100), point(9500, 1500)).text_at("id")
    expect ann.get("/me/complaints").text_at("items.0.id") == id
    expect officer.get("/complaints").text_at("items.0.id") == id
    for reader in [ann, officer] {
      expect reader.get("/complaints/{id}").int_at("place.east") == 9500
    }

    others = [
      sign_up("bo").client,
      hire("pilot", airline("ABC")),
      hire("tower", :air_traffic),
      hire("panel", :panel),
      log_in("admin"),
    ]
    for other in others {
      expect other.get("/complaints/{id}").status() == 404
      expect other.get("/complaints").status() == 403
      expect other.get("/me/complaints").int_at("items.size") == 0
    }
  })
}

test "a complaint can't be about the future" with scenarios {
  with_server(() => {
    ann = sign_up("ann").client
    expect complain(ann, Clock.now().round_down(1ms) + 2m, point(0, 0)).status() == 201
    expect complain(ann, Clock.now() + 3m, point(0, 0)).status() == 400
  })
}

test "a complaint follows the nearest flight, as tracks are supplied and withdrawn" with scenarios {
  with_server(() => {
    (ann, officer) = (sign_up("ann").client, hire("officer", :officer))
    filed = complain(ann, second(100), point(9500, 1500))
    path = "/complaints/{filed.text_at("id")}"
    expect filed.json_at("flight") == "null"

    farther = add_flight(officer, "ABC1", on_course()).text_at("id")
    expect ann.get(path).text_at("flight.id") == farther

    nearer = add_flight(officer, "ABC2", straying()).text_at("id")
    expect ann.get(path).text_at("flight.id") == nearer
    expect officer.get("/flights/{nearer}/complaints").text_at("items.0.id") == filed.text_at("id")
    expect officer.get("/flights/{farther}/complaints").int_at("items.size") == 0
    expect hire("pilot", airline("ABC")).get("/flights/{nearer}/complaints").status() == 403

    _ = officer.delete("/flights/{nearer}")
    expect ann.get(path).text_at("flight.id") == farther
  })
}

test "a complaint finds either end of the longest track" with scenarios {
  with_server(() => {
    (ann, officer) = (sign_up("ann").client, hire("officer", :officer))
    id = add_flight(officer, "ABC1", [fix(-3600, 0, 0, 500), fix(0, 0, 0, 500)]).text_at("id")
    for count in [-3720, 120] {
      expect complain(ann, second(count), point(0, 0)).text_at("flight.id") == id
    }

    for count in [-3721, 121] {
      expect complain(ann, second(count), point(0, 0)).json_at("flight") == "null"
    }

    expect officer.get("/flights/{id}/complaints").int_at("items.size") == 2
  })
}

test "an officer opens one case for a flight that deviated, which only its airline is shown"
    with scenarios {
  with_server(() => {
    officer = hire("officer", :officer)
    (own, rival) = (hire("own", airline("ABC")), hire("rival", airline("XYZ")))
    id = add_flight(officer, "ABC1", straying()).text_at("id")
    path = "/flights/{id}/case"
    expect own.post(path, "").status() == 403
    expect officer.post(path, "").int_at("deviations.size") == 2
    expect officer.post(path, "").text_at("error") == "has_case"
    expect officer.delete("/flights/{id}").text_at("error") == "has_case"

    expect own.get("/cases?stage=awaiting_reply").text_at("items.0.flight_id") == id
    expect own.get("/cases?stage=upheld").int_at("items.size") == 0
    expect rival.get("/cases").int_at("items.size") == 0
    expect own.get(path).status() == 200 and rival.get(path).status() == 404
  })
}

test "no case can be opened over what a gap hides" with scenarios {
  with_server(() => {
    officer = hire("officer", :officer)
    flight = add_flight(officer, "ABC1", straying()[..5] + straying()[13..])
    expect flight.int_at("gaps.size") == 1
    expect officer.post("/flights/{flight.text_at("id")}/case", "").text_at("error")
      == "no_deviation"
  })
}

fn with_staff(scene: fn()) {
  with_server(() => {
    _ = hire("officer", :officer)
    scene()
  })
}

// A customer is one resident. The next tests find each route by themselves.
fn set_up_customer(name: Str) -> Customer {
  (resident, spare, admin) = (sign_up(name), log_in(name), log_in("admin"))
  _ = admin.put("/roles/{resident.id}", `{"role":"resident"}`)
  officer = log_in("officer")
  flight = add_flight(officer, "ABC{name.first_bytes(5).upper_ascii()}", straying())
  path = "/flights/{flight.text_at("id")}/case"
  _ = officer.post(path, "")
  _ = complain(resident.client, second(100), point(9500, 1500))
  Customer {
    people: [resident.client],
    staff: [admin, officer],
    staff_only: ["/roles/*", "POST /corridors", "/flights/*", "GET /complaints", "/cases"],
    leavers: [(spare, spare.new_request("POST", "/logout", ""))],
  }
}

test "each route keeps residents apart" with scenarios {
  set_time_limit(5m)
  access_test.run(with_staff, set_up_customer, [:shared("GET /corridors/*")])
}

test "no sequence of requests breaks a rule" (seed: request_search.Seed) with scenarios {
  request_search.run(with_staff, seed, set_up_customer)
}

test "no other resident can tell that Ann has complained" with scenarios {
  two_worlds.run(with_staff, worlds => {
    (ann, bo) = (set_up_customer("ann").people[0], set_up_customer("bo").people[0])
    _ = worlds.secretly(
      owner: ann,
      outsiders: [bo, anonymous()],
      () => complain(ann, second(90), point(8500, 1500)),
    )
  })
}
