// These scenes run the real server on a simulated network, disk and clock.
import json
import random
import tasks
import time
import server/access_test { Customer }
import server/request_search
import server/scenarios { TestClient, anonymous, day, kill, start, wait }
import server/two_worlds
import ./role { Role }
import ./samples { fix, on_course, point, second, span, straying }
import ./scenes/steps {
  CaseStep, Pair, Parties, add_flight, add_pair, add_straying, airline, complain, correct_time,
  excusing, expect_refusal, fine, hire, hire_parties, id_of, latest_outcome, latest_status, listed,
  log_in, member_id, settle, sign_up, strayed_track, take_case, with_server,
}

test "a flight's list goes by filing, so a correction between pages drops and repeats nothing"
    with scenarios {
  with_server(() => {
    (ann, Pair { officer, strayed, .. }) = (sign_up("ann").client, add_pair())
    a = id_of(complain(ann, second(160)))
    b = id_of(complain(ann, second(170)))
    c = id_of(complain(ann, second(180)))
    path = "/flights/{strayed}/complaints?limit=2"
    rounds: List<List<(Text, Int)>> = [[(a, 190)], [(a, 160), (c, 155)]]
    for corrections in rounds {
      first = officer.get(path)
      expect [0, 1].map(i => first.text_at("items.{i}.id")) == [c, b]
      for (id, count) in corrections {
        expect correct_time(ann, id, second(count)).text_at("flight.id") == strayed
      }

      expect listed(officer, "{path}&from={first.text_at("next")}") == [a]
    }
  })
}

test "paging gives each of a flight's complaints once, latest filed first, however they move" (
  seed: u64,
) with scenarios {
  with_server(() => {
    (ann, officer) = (sign_up("ann").client, hire("officer", :officer))
    wait(day)

    // The flight begins at either end of an hour, and is as short or as long as one can be.
    var rng = random.new(seed)
    (from, length) = ([0, 1800, 3599][rng.below(3)], [1, 3600][rng.below(2)])
    fixes = [fix(from, 4000, 0, 1000), fix(from + length, 4000, 0, 1000)]
    flight_id = id_of(add_flight(officer, "ABC1", fixes))

    // Those that are settled on it reach the furthest, and the others can also leave its list.
    furthest = [from - 1800, from, from + length, from + length + 1800]
    anywhere = [from - 120, from, from + length + 120, from + length + 121, -86_400]
    ids = List.filled_by(10, i => {
      id_of(complain(ann, second(if i % 2 == 0 { furthest[rng.below(4)] } else { from })))
    })

    for i in 0..10 by 2 { expect settle(officer, ids[i], flight_id).status() == 200 }

    var left_list = List<Text>()
    found = listed(officer, "/flights/{flight_id}/complaints?limit={1 + rng.below(3)}", () => {
      expect complain(ann, second(from)).status() == 201
      for _ in 0..3 {
        i = rng.below(10)
        count = if i % 2 == 0 { furthest[rng.below(4)] } else { anywhere[rng.below(5)] }
        if correct_time(ann, ids[i], second(count)).json_at("flight") == "null" {
          left_list.push(ids[i])
        }
      }
    })

    expect found == ids.reversed().filter(id => found.has(id) or not left_list.has(id))
  })
}

test "an officer opens one case for a flight that deviated, which only its airline is shown"
    with scenarios {
  with_server(() => {
    officer = hire("officer", :officer)
    (own, rival) = (hire("own", airline("ABC")), hire("rival", airline("XYZ")))
    id = add_straying(officer)
    path = "/flights/{id}/case"
    expect own.post(path, "").status() == 403
    expect officer.post(path, "").int_at("deviations.size") == 2
    expect_refusal(officer.post(path, ""), 409, "has_case")
    expect_refusal(officer.delete("/flights/{id}"), 409, "has_case")

    expect own.get("/cases?stage=awaiting_reply").text_at("items.0.flight_id") == id
    expect own.get("/cases?stage=upheld").int_at("items.size") == 0
    expect rival.get("/cases").int_at("items.size") == 0
    expect own.get(path).status() == 200 and rival.get(path).status() == 404
  })
}

test "the case that was opened last is listed first, whenever its flight was supplied"
    with scenarios {
  with_server(() => {
    (pilot, Pair { officer, strayed, .. }) = (hire("pilot", airline("ABC")), add_pair())
    wait(day)
    later_track = [fix(9000, 3000, 0, 1000), fix(9010, 4000, 2000, 1000)]
    later = id_of(add_flight(officer, "ABC3", later_track))
    for id in [later, strayed] {
      expect officer.post("/flights/{id}/case", "").status() == 201
      wait(1s)
    }

    for reader in [pilot, officer] {
      for query in ["", "stage=awaiting_reply", "limit=1"] {
        expect listed(reader, "/cases?{query}", () => {}) == [strayed, later]
      }
    }

    expect pilot.post("/flights/{later}/case/reply", excusing([])).status() == 200
    expect listed(pilot, "/cases") == [strayed, later]
    kill()
    start([])
    expect listed(pilot, "/cases") == [strayed, later]
  })
}

fn open_next(officer: TestClient, edit unopened: List<Text>) -> Text? {
  id = try unopened.pop()
  wait(1s)
  expect officer.post("/flights/{id}/case", "").status() == 201
  id
}

test "paging gives each case once, latest opened first, whatever is done between pages" (seed: u64)
    with scenarios {
  is_filtered = each(false, true)
  with_server(() => {
    Parties { officer, pilot, .. } = hire_parties()
    flights = List.filled_by(12, i => id_of(add_flight(officer, "ABC{i}", straying(i))))
    var rng = random.new(seed), unopened = copy flights, replied = List<Text>()
    rng.shuffle(edit unopened)
    opened = List.filled_by(8, _ => open_next(officer, edit unopened) else panic("there are 12"))

    stage = if is_filtered { "awaiting_reply" } else { "" }
    found = listed(pilot, "/cases?limit={1 + rng.below(3)}&stage={stage}", () => {
      match rng.below(3) {
        0 => _ = open_next(officer, edit unopened)
        1 => {
          id = opened[rng.below(opened.size)]
          _ = pilot.post("/flights/{id}/case/reply", excusing([]))
          replied.push(id)
        }
        else => {
          kill()
          start([])
        }
      }
    })

    // A case that left the stage meanwhile is listed only if its page came first.
    expect found
      == opened.reversed().filter(id => found.has(id) or not (is_filtered and replied.has(id)))
  })
}

test "no case can be opened over what a gap hides" with scenarios {
  with_server(() => {
    officer = hire("officer", :officer)
    flight = add_flight(officer, "ABC1", straying()[..5] + straying()[13..])
    expect flight.int_at("gaps.size") == 1
    expect_refusal(officer.post("/flights/{flight.text_at("id")}/case", ""), 409, "no_deviation")
  })
}

test "a case can be opened on a low fix that's on a gate, just after a gap" with scenarios {
  with_server(() => {
    officer = hire("officer", :officer)
    fixes = [fix(0, 3500, 0, 400), fix(16, 5000, 0, 500), fix(21, 5500, 0, 550)]
    flight = add_flight(officer, "ABC1", fixes)
    expect flight.int_at("gaps.size") == 1 and flight.int_at("findings.size") == 1
    expect flight.int_at("findings.0.low_pass.height_ft") == 500

    opened = officer.post("/flights/{flight.text_at("id")}/case", "")
    expect opened.status() == 201
    expect opened.json_at("deviations") == json.encode([span(:too_low, 16, 16)])
  })
}

test "a flight that's first seen late is recorded and matched, but has no case" with scenarios {
  with_server(() => {
    (ann, officer) = (hire("ann", :known_resident), hire("officer", :officer))
    flight = add_flight(officer, "ABC1", [fix(0, 19_800, 3000, 3000), fix(10, 18_800, 3000, 3000)])
    expect flight.status() == 201 and flight.int_at("findings.size") == 0

    opened = officer.post("/flights/{flight.text_at("id")}/case", "")
    expect_refusal(opened, 409, "no_deviation")
    expect complain(ann, second(0), point(19_800, 3000)).text_at("flight.id")
      == flight.text_at("id")
  })
}

test "a case goes from the airline to air traffic to the panel" with scenarios {
  with_server(() => {
    parties = hire_parties()
    Parties { officer, pilot, tower, panel } = parties
    path = take_case(parties, add_straying(officer), :opened)
    claimed = excusing([span(:off_corridor, 0, 200), span(:too_low, 0, 200)])
    expect hire("rival", airline("XYZ")).post("{path}/reply", claimed).status() == 404
    expect officer.post("{path}/reply", claimed).status() == 403
    expect pilot.post("{path}/reply", claimed.replace("00.000Z", "00.500Z")).status() == 400
    expect pilot.post("{path}/reply", claimed).int_at("unexcused.size") == 2

    expect pilot.post("{path}/confirmation", claimed).status() == 403
    expect panel.post("{path}/ruling", fine).status() == 409
    confirmed = tower.post("{path}/confirmation", excusing([span(:off_corridor, 0, 100)]))
    left = [span(:too_low, 55, 55), span(:off_corridor, 101, 120)]
    expect confirmed.json_at("unexcused") == json.encode(left)

    expect tower.post("{path}/ruling", fine).status() == 403
    expect panel.post("{path}/ruling", fine.replace("1500.50", "0")).status() == 400
    expect panel.post("{path}/ruling", fine).json_at("ruling.upheld") == json.encode([left[0]])
    expect pilot.get(path).json_at("ruling.penalty") == "1500.50"
  })
}

test "a case goes on after 14 days without a reply" with scenarios {
  with_server(() => {
    parties = hire_parties()
    Parties { officer, tower, .. } = parties
    path = take_case(parties, add_straying(officer), :opened)
    wait(day * 13)
    expect tower.post("{path}/confirmation", excusing([])).status() == 409
    wait(day)
    expect tower.get("/cases?stage=awaiting_confirmation").int_at("items.size") == 1
    expect tower.post("{path}/confirmation", excusing([])).text_at("stage") == "awaiting_ruling"
  })
}

fn excusing_turns(spans: [(Int, Int)]) -> Text {
  excusing(spans.map(((from, to)) => span(:off_corridor, from, to)))
}

test "an excuse that misses its flight is refused, and the right one can follow" with scenarios {
  with_server(() => {
    parties = hire_parties()
    Parties { officer, pilot, tower, .. } = parties
    path = take_case(parties, id_of(add_flight(officer, "ABC2", strayed_track)), :opened)
    an_hour_out = excusing_turns([(3750, 3770)])
    expect_refusal(tower.post("{path}/confirmation", an_hour_out), 409, "wrong_stage")
    expect_refusal(pilot.post("{path}/reply", an_hour_out), 400, "outside_the_flight")
    replied = pilot.post("{path}/reply", excusing([]))
    expect replied.status() == 200
    expect_refusal(pilot.post("{path}/reply", an_hour_out), 409, "wrong_stage")

    for missed in [(3750, 3770), (140, 149), (161, 170)] {
      refused = tower.post("{path}/confirmation", excusing_turns([missed]))
      expect_refusal(refused, 400, "outside_the_flight")
    }

    one_of_two = excusing_turns([(160, 170), (3750, 3770)])
    expect_refusal(tower.post("{path}/confirmation", one_of_two), 400, "outside_the_flight")
    expect officer.get(path).body == replied.body and replied.json_at("confirmation") == "null"

    confirmed = tower.post("{path}/confirmation", excusing_turns([(160, 170)]))
    expect confirmed.status() == 200 and confirmed.text_at("stage") == "excused"
  })
}

test "an excuse that shares a second with its flight is taken, even if it excuses nothing"
    with scenarios {
  with_server(() => {
    parties = hire_parties()
    Parties { officer, pilot, tower, .. } = parties
    path = take_case(parties, id_of(add_flight(officer, "ABC2", strayed_track)), :opened)
    expect pilot.post("{path}/reply", excusing_turns([(0, 4000)])).status() == 200
    confirmed = tower.post("{path}/confirmation", excusing_turns([(140, 150)]))
    expect confirmed.status() == 200 and confirmed.text_at("stage") == "awaiting_ruling"
    expect confirmed.json_at("unexcused") == json.encode([span(:off_corridor, 160, 160)])
  })
}

test "a case shows each party's own words, and who took each step" with scenarios {
  with_server(() => {
    parties = hire_parties()
    Parties { officer, pilot, tower, panel } = parties
    path = take_case(parties, add_straying(officer), :opened)
    (claimed, confirmed) =
      (excusing([span(:too_low, 0, 200)]), excusing([span(:off_corridor, 0, 200)]))
    _ = pilot.post("{path}/reply", claimed.replace("instruction", "weather"))
    _ = tower.post("{path}/confirmation", confirmed.replace("See the log.", "Only the turn."))
    _ = panel.post("{path}/ruling", fine)
    kill()
    start([])

    shown = panel.get(path)
    expect shown.json_at("deviations")
      == json.encode([span(:too_low, 55, 55), span(:off_corridor, 80, 120)])
    expect time.parse(shown.text_at("reply_due"))
      == time.parse(shown.text_at("opened_at")).map(at => at + day * 14)
    for (field, text) in [
      ("airline", "ABC"),
      ("stage", "upheld"),
      ("opened_by", member_id("officer")),
      ("reply.member_id", member_id("pilot")),
      ("reply.text", "See the log."),
      ("reply.excuses.0.cause", "weather"),
      ("reply.excuses.0.covers.kind", "too_low"),
      ("confirmation.member_id", member_id("tower")),
      ("confirmation.text", "Only the turn."),
      ("confirmation.excuses.0.cause", "instruction"),
      ("confirmation.excuses.0.covers.kind", "off_corridor"),
      ("ruling.member_id", member_id("panel")),
      ("ruling.reasons", "Too low over the school."),
    ] {
      expect shown.text_at(field) == text
    }
  })
}

test "someone who loses their role can't see a case by repeating an old request" with scenarios {
  with_server(() => {
    parties = hire_parties()
    path = take_case(parties, add_straying(parties.officer), :confirmed)
    panel = parties.panel.with_header("idempotency-key", "k")
    expect panel.post("{path}/ruling", fine).contains("See the log.")
    _ = log_in("admin").put("/roles/{member_id("panel")}", `{"role":"resident"}`)
    expect not panel.post("{path}/ruling", fine).contains("See the log.")
    expect panel.get(path).status() == 403
  })
}

test "when two panel members rule at once, there's one penalty" with scenarios {
  with_server(() => {
    parties = hire_parties()
    path = take_case(parties, add_straying(parties.officer), :confirmed)
    judges = [parties.panel, hire("chair", :panel)]
    replies =
      simulate(only: [], () => tasks.map_index(2, i => judges[i].post("{path}/ruling", fine)))
    expect replies.map(reply => reply.status()).sorted() == [200, 409]
    expect replies.any(reply => reply.body == parties.officer.get(path).body)
  })
}

test "whatever fails, an acknowledged ruling is kept, and a retry gets the same one"
    with scenarios {
  set_time_limit(5m)
  with_server(() => {
    parties = hire_parties()
    path = take_case(parties, add_straying(parties.officer), :confirmed)
    panel = parties.panel.with_header("idempotency-key", "k")
    first = simulate(() => panel.post("{path}/ruling", fine))
    if first.end is :status(200) { expect parties.officer.get(path).body == first.body }

    retry = panel.post("{path}/ruling", fine)
    expect retry.status() == 200 and parties.officer.get(path).body == retry.body
  })
}

test "every resident who complained follows the case, and reads the same one penalty"
    with scenarios {
  with_server(() => {
    Parties { officer, pilot, tower, panel } = hire_parties()
    (ann, bo) = (sign_up("ann").client, sign_up("bo").client)
    _ = complain(ann, second(100), point(9500, 1500))
    expect latest_status(ann) == "no_matching_flight"
    path = "/flights/{add_straying(officer)}/case"
    expect latest_status(ann) == "apparent_breach"
    _ = officer.post(path, "")
    expect latest_status(ann) == "awaiting_reply"
    _ = pilot.post("{path}/reply", excusing([]))
    _ = tower.post("{path}/confirmation", excusing([]))
    _ = panel.post("{path}/ruling", fine)

    outcome = `{"status":"upheld","upheld":["too_low"],"reasons":"Too low over the school.","penalty":1500.50}`
    expect ann.get("/me/complaints").json_at("items.0.outcome") == outcome
    expect complain(bo, second(50), point(5000, 0)).json_at("outcome") == outcome
    expect officer.post(path, "").status() == 409
    expect panel.post("{path}/ruling", fine).status() == 409

    _ = add_flight(officer, "ABC2", on_course(600))
    _ = complain(bo, second(650), point(5000, 0))
    expect latest_status(bo) == "no_deviation_found"
  })
}

test "a resident reads that a case was excused, and not that it was upheld" with scenarios {
  with_server(() => {
    parties = hire_parties()
    Parties { officer, pilot, tower, .. } = parties
    (ann, path) = (sign_up("ann").client, take_case(parties, add_straying(officer), :opened))
    _ = complain(ann, second(100), point(9500, 1500))
    everything = excusing([span(:off_corridor, 0, 200), span(:too_low, 0, 200)])
    _ = pilot.post("{path}/reply", everything)
    expect latest_status(ann) == "awaiting_confirmation"
    _ = tower.post("{path}/confirmation", everything)
    expect latest_outcome(ann) == `{"status":"excused","upheld":[],"reasons":null,"penalty":null}`
  })
}

test "a resident reads what the panel decided, with or without a breach" with scenarios {
  (ruling, outcome) = each(
    (
      `{"reasons":"Bad radar.","upheld":[]}`,
      `{"status":"dismissed","upheld":[],"reasons":"Bad radar.","penalty":null}`,
    ),
    (
      `{"reasons":"A warning.","upheld":[1]}`,
      `{"status":"upheld","upheld":["off_corridor"],"reasons":"A warning.","penalty":null}`,
    ),
  )

  with_server(() => {
    parties = hire_parties()
    ann = sign_up("ann").client
    path = take_case(parties, add_straying(parties.officer), :confirmed)
    _ = complain(ann, second(100), point(9500, 1500))
    expect latest_status(ann) == "awaiting_ruling"
    _ = parties.panel.post("{path}/ruling", ruling)
    expect latest_outcome(ann) == outcome
  })
}

fn with_staff(scene: fn()) {
  with_server(() => {
    _ = hire_parties()
    scene()
  })
}

fn add_another_flight(officer: TestClient) -> Text {
  count = officer.get("/flights").int_at("items.size")
  id_of(add_flight(officer, "ABC{count}", straying(count)))
}

// A customer is one resident. The next tests find each route by themselves.
fn set_up_customer(name: Str, role: Role = :resident) -> Customer {
  (resident, spare, admin) = (sign_up(name), log_in(name), log_in("admin"))
  _ = admin.put("/roles/{resident.id}", json.encode(role))
  (officer, pilot) = (log_in("officer"), log_in("pilot"))
  (tower, panel) = (log_in("tower"), log_in("panel"))

  // This leaves a flight with no case, and one at each stage, so that the search has every step
  // open to it.
  _ = add_another_flight(officer)
  for last in CaseStep.all {
    parties = Parties { officer, pilot, tower, panel }
    _ = take_case(parties, add_another_flight(officer), last, [span(:off_corridor, 0, 100)])
  }

  filed = complain(resident.client, second(100), point(9500, 1500))
  _ = settle(officer, filed.text_at("id"), filed.text_at("flight.id"))
  _ = correct_time(resident.client, filed.text_at("id"), second(101))
  Customer {
    people: [resident.client],
    staff: [admin, officer, pilot, tower, panel],
    staff_only: [
      "/roles/*", "/members/*", "POST /corridors", "/flights/*", "GET /complaints", "/cases",
      "/complaints/:id/candidates", "/complaints/:id/settlements",
    ],
    leavers: [(spare, spare.new_request("POST", "/logout", ""))],
  }
}

test "each route keeps residents apart" with scenarios {
  set_time_limit(5m)
  role = each(Role.resident, Role.known_resident)
  access_test.run(with_staff, name => set_up_customer(name, role), [:shared("GET /corridors/*")])
}

test "no sequence of requests breaks a rule" (seed: request_search.Seed) with scenarios {
  set_time_limit(5m)
  request_search.run(with_staff, seed, name => set_up_customer(name))
}

test "no other resident can tell that Ann has complained" with scenarios {
  set_time_limit(5m)
  two_worlds.run(with_staff, worlds => {
    (ann, bo) = (set_up_customer("ann").people[0], set_up_customer("bo").people[0])
    _ = worlds.secretly(
      owner: ann,
      outsiders: [bo, hire("kim", :known_resident), anonymous()],
      () => complain(ann, second(90), point(8500, 1500)),
    )
  })
}

test "no airline, air traffic, panel or admin can tell that Ann has complained" with scenarios {
  set_time_limit(5m)

  // An admin who makes themselves an officer is then part of the noise office.
  two_worlds.run(with_server, except: ["PUT /roles/:id"], worlds => {
    (parties, ann) = (hire_parties(), sign_up("ann").client)
    _ = take_case(parties, add_straying(parties.officer), :confirmed)
    _ = worlds.secretly(
      owner: ann,
      outsiders: [parties.pilot, parties.tower, parties.panel, log_in("admin")],
      () => complain(ann, second(100), point(9500, 1500)),
    )
  })
}

test "nobody else can tell that Ann's complaint was settled" with scenarios {
  set_time_limit(5m)
  two_worlds.run(with_server, except: ["PUT /roles/:id"], worlds => {
    (parties, ann, bo) = (hire_parties(), sign_up("ann").client, sign_up("bo").client)
    _ = take_case(parties, add_straying(parties.officer), :confirmed)
    flight_id = id_of(add_flight(parties.officer, "ABC2", strayed_track))
    id = id_of(complain(ann, second(1000)))
    expect complain(bo, second(100)).status() == 201
    _ = worlds.secretly(
      owner: parties.officer,
      outsiders: [bo, parties.pilot, parties.tower, parties.panel, log_in("admin")],
      () => settle(parties.officer, id, flight_id),
    )
  })
}

test "nobody else can tell that Ann corrected her complaint" with scenarios {
  set_time_limit(5m)
  two_worlds.run(with_server, except: ["PUT /roles/:id"], worlds => {
    (parties, ann, bo) = (hire_parties(), sign_up("ann").client, sign_up("bo").client)
    _ = take_case(parties, add_straying(parties.officer), :confirmed)
    id = id_of(complain(ann, second(1000)))
    expect complain(bo, second(100)).status() == 201
    _ = worlds.secretly(
      owner: ann,
      outsiders: [bo, parties.pilot, parties.tower, parties.panel, log_in("admin")],
      () => correct_time(ann, id, second(100)),
    )
  })
}

test "neither a resident nor another airline can tell what an airline replied" with scenarios {
  set_time_limit(5m)
  two_worlds.run(with_server, worlds => {
    parties = hire_parties()
    Parties { officer, pilot, .. } = parties
    (ann, rival) = (sign_up("ann").client, hire("rival", airline("XYZ")))
    path = take_case(parties, add_straying(officer), :opened) + "/reply"
    _ = complain(ann, second(100), point(9500, 1500))
    _ = worlds.secretly_either(
      owner: pilot,
      outsiders: [ann, rival],
      () => pilot.post(path, excusing([span(:too_low, 0, 200)])),
      () => pilot.post(path, `{"text":"Our pilot made a mistake.","excuses":[]}`),
    )
  })
}
