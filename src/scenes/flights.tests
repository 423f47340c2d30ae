// Recording corridors and tracks, and who may read them.
import json
import tasks
import server/scenarios { day, kill, start, wait }
import /src/samples { eastbound, fix, on_course, second, span, straying }
import ./steps {
  Parties, add_corridor, add_flight, add_straying, airline, excusing, expect_refusal, hire,
  hire_parties, id_of, sign_up, take_case, with_server,
}

test "an officer records corridors, and residents read them a page at a time" with scenarios {
  with_server(() => {
    (officer, ann) = (hire("officer", :officer), sign_up("ann").client)
    body = json.encode(eastbound())
    expect ann.post("/corridors", body).status() == 403
    expect officer.post("/corridors", body.replace("20000", "0")).status() == 400
    expect officer.post("/corridors", body.replace("-3000", "3000")).status() == 400

    (older, newer) = (add_corridor(officer), add_corridor(officer))
    expect ann.get("/corridors/{older}").json_at("corridor") == body
    first = ann.get("/corridors?limit=1")
    expect first.text_at("items.0.id") == newer
    expect ann.get("/corridors?from={first.text_at("next")}").text_at("items.0.id") == older
  })
}

test "a supplied track is tested, and outlasts a crash" with scenarios {
  with_server(() => {
    officer = hire("officer", :officer)
    strayed = add_straying(officer)
    kept = id_of(add_flight(officer, "ABC2", on_course(600)))
    kill()
    start([])

    found = officer.get("/flights/{strayed}")
    expect found.text_at("findings.0.low_pass.checkpoint") == "School"
    expect found.int_at("findings.1.first_fix.east") == 7500
    expect officer.get("/flights/{strayed}/track").json_at("track") == json.encode(straying())
    expect officer.get("/flights").int_at("items.size") == 2
    for (deviated, id) in [(true, strayed), (false, kept)] {
      listed = officer.get("/flights?deviated={deviated}")
      expect listed.int_at("items.size") == 1 and listed.text_at("items.0.id") == id
    }
  })
}

test "a flight that flies along a gate has a finding for each low fix there" with scenarios {
  with_server(() => {
    fixes = [
      fix(0, 4500, 0, 500),
      fix(5, 5000, 0, 600),
      fix(10, 5000, 400, 700),
      fix(15, 5000, 800, 1000),
      fix(20, 5500, 800, 1100),
    ]
    shown = add_flight(hire("officer", :officer), "ABC5", fixes)
    expect shown.int_at("findings.size") == 2
    for i, (count, height_ft, first, last) in [(5, 600, 0, 1), (10, 700, 2, 2)] {
      expect shown.json_at("findings.{i}.deviation") == json.encode(span(:too_low, count, count))
      expect shown.int_at("findings.{i}.low_pass.height_ft") == height_ft
      expect shown.json_at("findings.{i}.first_fix") == json.encode(fixes[first])
      expect shown.json_at("findings.{i}.last_fix") == json.encode(fixes[last])
    }
  })
}

test "an empty, unordered or overlong track is refused" with scenarios {
  with_server(() => {
    officer = hire("officer", :officer)
    expect add_flight(officer, "ABC1", []).status() == 400
    for next in [-1, 0, 3601] {
      expect add_flight(officer, "ABC1", [fix(0, 0, 0, 0), fix(next, 0, 0, 0)]).status() == 400
    }
  })
}

test "a copy of a flight with a mistyped year isn't recorded" with scenarios {
  with_server(() => {
    officer = hire("officer", :officer)
    _ = add_straying(officer)
    mistyped = add_flight(officer, "ABC1", straying((day * 11_323).seconds()))  // In 2058.
    expect_refusal(mistyped, 400, "in_the_future")
  })
}

test "a track may end 2 minutes ahead of the server's clock, and no more" with scenarios {
  with_server(() => {
    officer = hire("officer", :officer)

    // The rest of the scene has to fall within one second.
    wait(Clock.now().round_up(1s) + 100ms - Clock.now())
    now = (Clock.now() - second(0)).seconds()
    early = add_flight(officer, "ABC1", [fix(now - 60, 0, 0, 0), fix(now + 121, 0, 0, 0)])
    expect_refusal(early, 400, "in_the_future")
    expect officer.get("/flights").int_at("items.size") == 0
    expect add_flight(officer, "ABC1", [fix(now + 120, 0, 0, 0)]).status() == 201
  })
}

test "a track's or an excuse's year is refused just if it can't be sent back as RFC 3339"
    with scenarios {
  (first, last) = ("0000-01-01T00:00:00", "9999-12-31T23:59:59")
  (from, to) = (each("{first}Z", "{first}+00:01"), each("{last}Z", "{last}-00:01"))
  with_server(() => {
    parties = hire_parties()
    Parties { officer, pilot, tower, .. } = parties
    for (callsign, at) in [("ABC2", from), ("ABC3", to)] {
      body = json.object()
        .put("callsign", callsign)
        .put("airline", "ABC")
        .put("corridor_id", add_corridor(officer))
        .put("track", [fix(0, 0, 0, 0)][..])
        .finish()
      reply = officer.post("/flights", body.replace("{second(0)}", at))
      expect reply.status() == if at == "{first}Z" { 201 } else { 400 }
      expect reply.contains("years 0 to 9999") == not at.ends_with("Z")
      expect reply.contains("in_the_future") == (at == "{last}Z")
    }

    path = take_case(parties, add_straying(officer), :opened)
    body = excusing([span(:too_low, 0, 1)]).replace("{second(0)}", from).replace("{second(1)}", to)
    status = if from.ends_with("Z") and to.ends_with("Z") { 200 } else { 400 }
    expect pilot.post("{path}/reply", body).status() == status
    expect tower.post("{path}/confirmation", body).status() == status
  })
}

test "a departure can be supplied again only after it's withdrawn" with scenarios {
  with_server(() => {
    officer = hire("officer", :officer)
    id = add_straying(officer)
    expect add_flight(officer, "ABC1", straying()[3..]).status() == 409
    expect officer.delete("/flights/{id}").status() == 204
    expect add_flight(officer, "ABC1", straying()[3..]).status() == 201
  })
}

test "a departure can't be recorded again under another callsign" with scenarios {
  with_server(() => {
    officer = hire("officer", :officer)
    _ = add_flight(officer, "ABC12", straying())
    for fixes in [straying(), straying()[3..]] {
      again = add_flight(officer, "ABC012", fixes)
      expect_refusal(again, 409, "duplicate_flight")
    }

    expect add_flight(officer, "ABC13", straying(1)).status() == 201
  })
}

test "when two officers supply one departure at once, it's recorded once" with scenarios {
  (callsigns, starts) = each((["ABC1", "ABC1"], [0, 1]), (["ABC1", "ABC01"], [0, 0]))
  with_server(() => {
    officers = [hire("officer", :officer), hire("deputy", :officer)]
    replies = simulate(
      only: [],
      () => tasks.map_index(2, i => add_flight(officers[i], callsigns[i], straying(starts[i]))),
    )
    expect replies.map(reply => reply.status()).sorted() == [201, 409]
    expect officers[0].get("/flights").int_at("items.size") == 1
  })
}

test "an airline sees only its own flights" with scenarios {
  with_server(() => {
    id = add_straying(hire("officer", :officer))
    (own, rival) = (hire("own", airline("ABC")), hire("rival", airline("XYZ")))
    for path in ["/flights/{id}", "/flights/{id}/track"] {
      expect own.get(path).status() == 200 and rival.get(path).status() == 404
    }

    expect rival.get("/flights").status() == 403
    expect own.delete("/flights/{id}").status() == 403
  })
}
