// Scenes that try every route, for who may send each request, for what a reply gives away and for a
// way to break a rule. Those about one subject are in scenes/.
import json
import server/access_test { Customer }
import server/request_search
import server/scenarios { TestClient, anonymous }
import server/two_worlds
import ./role { Role }
import ./samples { point, second, span, straying }
import ./scenes/steps {
  CaseStep, Parties, add_flight, add_straying, airline, complain, correct_time, excusing, hire,
  hire_parties, id_of, log_in, settle, sign_up, strayed_track, take_case, with_server,
}

fn with_staff(scene: fn()) {
  with_server(() => {
    _ = hire_parties()
    scene()
  })
}

fn add_another_flight(officer: TestClient) -> Text {
  count = officer.get("/flights").int_at("items.size")
  id_of(add_flight(officer, "ABC{count}", straying(count)))
}

// A customer is one resident. The tests below find each route by themselves.
fn set_up_customer(name: Str, role: Role = :resident) -> Customer {
  (resident, spare, admin) = (sign_up(name), log_in(name), log_in("admin"))
  _ = admin.put("/roles/{resident.id}", json.encode(role))
  (officer, pilot) = (log_in("officer"), log_in("pilot"))
  (tower, panel) = (log_in("tower"), log_in("panel"))

  // This leaves a flight with no case, and one at each stage, so that the search has every step
  // open to it.
  _ = add_another_flight(officer)
  for last in CaseStep.all {
    parties = Parties { officer, pilot, tower, panel }
    _ = take_case(parties, add_another_flight(officer), last, [span(:off_corridor, 0, 100)])
  }

  filed = complain(resident.client, second(100), point(9500, 1500))
  _ = settle(officer, filed.text_at("id"), filed.text_at("flight.id"))
  _ = correct_time(resident.client, filed.text_at("id"), second(101))
  Customer {
    people: [resident.client],
    staff: [admin, officer, pilot, tower, panel],
    staff_only: [
      "/roles/*", "/members/*", "POST /corridors", "/flights/*", "GET /complaints", "/cases",
      "/complaints/:id/candidates", "/complaints/:id/settlements",
    ],
    leavers: [(spare, spare.new_request("POST", "/logout", ""))],
  }
}

test "each route keeps residents apart" with scenarios {
  set_time_limit(5m)
  role = each(Role.resident, Role.known_resident)
  access_test.run(with_staff, name => set_up_customer(name, role), [:shared("GET /corridors/*")])
}

test "no sequence of requests breaks a rule" (seed: request_search.Seed) with scenarios {
  set_time_limit(5m)
  request_search.run(with_staff, seed, name => set_up_customer(name))
}

test "no other resident can tell that Ann has complained" with scenarios {
  set_time_limit(5m)
  two_worlds.run(with_staff, worlds => {
    (ann, bo) = (set_up_customer("ann").people[0], set_up_customer("bo").people[0])
    _ = worlds.secretly(
      owner: ann,
      outsiders: [bo, hire("kim", :known_resident), anonymous()],
      () => complain(ann, second(90), point(8500, 1500)),
    )
  })
}

test "no airline, air traffic, panel or admin can tell that Ann has complained" with scenarios {
  set_time_limit(5m)

  // An admin who makes themselves an officer is then part of the noise office.
  two_worlds.run(with_server, except: ["PUT /roles/:id"], worlds => {
    (parties, ann) = (hire_parties(), sign_up("ann").client)
    _ = take_case(parties, add_straying(parties.officer), :confirmed)
    _ = worlds.secretly(
      owner: ann,
      outsiders: [parties.pilot, parties.tower, parties.panel, log_in("admin")],
      () => complain(ann, second(100), point(9500, 1500)),
    )
  })
}

test "nobody else can tell that Ann's complaint was settled" with scenarios {
  set_time_limit(5m)
  two_worlds.run(with_server, except: ["PUT /roles/:id"], worlds => {
    (parties, ann, bo) = (hire_parties(), sign_up("ann").client, sign_up("bo").client)
    _ = take_case(parties, add_straying(parties.officer), :confirmed)
    flight_id = id_of(add_flight(parties.officer, "ABC2", strayed_track))
    id = id_of(complain(ann, second(1000)))
    expect complain(bo, second(100)).status() == 201
    _ = worlds.secretly(
      owner: parties.officer,
      outsiders: [bo, parties.pilot, parties.tower, parties.panel, log_in("admin")],
      () => settle(parties.officer, id, flight_id),
    )
  })
}

test "nobody else can tell that Ann corrected her complaint" with scenarios {
  set_time_limit(5m)
  two_worlds.run(with_server, except: ["PUT /roles/:id"], worlds => {
    (parties, ann, bo) = (hire_parties(), sign_up("ann").client, sign_up("bo").client)
    _ = take_case(parties, add_straying(parties.officer), :confirmed)
    id = id_of(complain(ann, second(1000)))
    expect complain(bo, second(100)).status() == 201
    _ = worlds.secretly(
      owner: ann,
      outsiders: [bo, parties.pilot, parties.tower, parties.panel, log_in("admin")],
      () => correct_time(ann, id, second(100)),
    )
  })
}

test "neither a resident nor another airline can tell what an airline replied" with scenarios {
  set_time_limit(5m)
  two_worlds.run(with_server, worlds => {
    parties = hire_parties()
    Parties { officer, pilot, .. } = parties
    (ann, rival) = (sign_up("ann").client, hire("rival", airline("XYZ")))
    path = take_case(parties, add_straying(officer), :opened) + "/reply"
    _ = complain(ann, second(100), point(9500, 1500))
    _ = worlds.secretly_either(
      owner: pilot,
      outsiders: [ann, rival],
      () => pilot.post(path, excusing([span(:too_low, 0, 200)])),
      () => pilot.post(path, `{"text":"Our pilot made a mistake.","excuses":[]}`),
    )
  })
}
