// A resident corrects their complaint.
import json
import tasks
import time
import server/scenarios { anonymous, day, kill, start, wait }
import /src/samples { point, second }
import ./steps {
  Pair, Parties, add_pair, clear_track, complain, correct_place, correct_time, expect_match,
  expect_refusal, expect_review, fine, hire, hire_parties, house, id_of, latest_status, listed,
  log_in, member_id, parties_with, saying, settle, sign_up, strayed_track, take_case, with_server,
}

test "a corrected time moves a complaint to its flight at once, and outlasts a restart"
    with scenarios {
  with_server(() => {
    (ann, Pair { officer, clear, strayed }) = (sign_up("ann").client, add_pair())
    id = id_of(complain(ann, second(30), description: "Loud."))
    filed = ann.get("/complaints/{id}")
    expect filed.text_at("flight.id") == clear and filed.json_at("corrected_at") == "null"
    expect_review(officer, [id], [])

    wait(1m)
    asked_at = Clock.now().round_down(1ms)
    corrected = correct_time(ann, id, second(160))
    expect corrected.status() == 200 and corrected.json_at("at") == json.encode(second(160))
    expect time.parse(corrected.text_at("corrected_at")) is some(at)
      and asked_at <= at <= Clock.now()
    expect corrected.text_at("flight.id") == strayed
    expect corrected.json_at("flight.closest_fix") == json.encode(strayed_track[1])
    expect corrected.text_at("outcome.status") == "apparent_breach"
    for field in ["id", "resident_id", "filed_at", "place", "description"] {
      expect corrected.json_at(field) == filed.json_at(field)
    }

    expect listed(officer, "/flights/{strayed}/complaints") == [id]
    expect listed(officer, "/flights/{clear}/complaints").is_empty()
    expect_review(officer, [], [id])
    expect listed(ann, "/me/complaints") == [id]
    kill()
    start([])
    expect ann.get("/complaints/{id}").body == corrected.body
  })
}

test "a complaint that's corrected to another day leaves each list, and can come back"
    with scenarios {
  with_server(() => {
    (ann, Pair { officer, clear, strayed }) = (sign_up("ann").client, add_pair())
    id = id_of(complain(ann, second(30), description: "Loud."))
    wait(day)
    away = correct_time(ann, id, second(86_560))
    expect away.text_at("outcome.status") == "no_matching_flight"
    expect officer.get("/complaints/{id}/candidates").json_at("items") == "[]"
    for flight_id in [clear, strayed] {
      expect listed(officer, "/flights/{flight_id}/complaints").is_empty()
    }

    wait(1m)
    expect correct_time(ann, id, second(160)).text_at("corrected_at") > away.text_at("corrected_at")
    near = officer.get("/complaints/{id}/candidates")
    expect near.int_at("items.size") == 2
    expect [0, 1].map(i => near.text_at("items.{i}.id")) == [strayed, clear]
    expect listed(officer, "/flights/{strayed}/complaints") == [id]
  })
}

test "a field that a correction leaves out keeps its value" with scenarios {
  with_server(() => {
    (ann, Pair { clear, strayed, .. }) = (sign_up("ann").client, add_pair())
    id = id_of(complain(ann, second(30), description: "Loud."))
    rough = ann.patch("/complaints/{id}", `{"give_or_take_s":150}`)
    expect rough.text_at("flight.id") == strayed and rough.text_at("description") == "Loud."

    silent = ann.patch("/complaints/{id}", `{"description":""}`)
    expect silent.text_at("description") == "" and silent.int_at("give_or_take_s") == 150
    expect silent.text_at("flight.id") == strayed

    moved = correct_place(ann, id, point(4000, 0))
    expect moved.text_at("flight.id") == clear and moved.json_at("at") == json.encode(second(30))
    expect moved.json_at("flight.closest_fix") == json.encode(clear_track[1])
    expect ann.patch("/complaints/{id}", `{"give_or_take_s":0}`).int_at("give_or_take_s") == 0
  })
}

test "an officer settles their own complaint, and correcting it to what it says only dates it"
    with scenarios {
  with_server(() => {
    Pair { officer, strayed, .. } = add_pair()
    id = id_of(complain(officer, second(30)))
    expect settle(officer, id, strayed).status() == 200
    settled = officer.get("/complaints/{id}")
    expect settled.text_at("settlements.0.member_id") == member_id("officer")
    expect settled.json_at("corrected_at") == "null"

    same = json.object().put("at", second(30)).put("place", house).finish()
    corrected = officer.patch("/complaints/{id}", same)
    expect corrected.status() == 200 and time.parse(corrected.text_at("corrected_at")) is not none
    dated = `"corrected_at":` + corrected.json_at("corrected_at")
    expect corrected.body == settled.body.replace(`"corrected_at":null`, dated)
    expect_review(officer, [], [id])
  })
}

test "a correction is checked as a filing is, and one that's refused changes nothing"
    with scenarios {
  with_server(() => {
    (ann, _) = (sign_up("ann").client, add_pair())
    id = id_of(complain(ann, second(30), description: "Loud."))
    path = "/complaints/{id}"
    filed = ann.get(path)
    for body in [`{}`, "", "null", "[]", saying("a".repeat(4001))] {
      expect ann.patch(path, body).status() == 400
    }

    for field in [
      `"at":null`,
      `"give_or_take_s":null`,
      `"place":null`,
      `"description":null`,
      `"at":"0000-01-01T00:00:00+23:59"`,
      `"give_or_take_s":901`,
      `"give_or_take_s":-1`,
      `"place":{"east":4000}`,
      `"place":{"east":0,"north":0,"up":0}`,
      `"filed_at":"2027-03-01T08:00:00Z"`,
      `"corrected_at":null`,
      `"settlements":[]`,
    ] {
      good = if field.contains("description") { `"give_or_take_s":1` } else { `"description":""` }
      expect ann.patch(path, "\{{field}}").status() == 400
      expect ann.patch(path, "\{{good},{field}}").status() == 400
    }

    now = Clock.now().round_down(1ms)
    early = ann.patch(path, json.object().put("description", "Hm.").put("at", now + 10m).finish())
    expect_refusal(early, 400, "in_the_future")
    expect ann.get(path).body == filed.body and filed.json_at("corrected_at") == "null"

    expect correct_time(ann, id, now + 2m).status() == 200
    expect ann.patch(path, saying("a".repeat(4000))).status() == 200
  })
}

test "a settled complaint can be corrected only while its flight stays a candidate" with scenarios {
  with_server(() => {
    (ann, Pair { officer, strayed, .. }) = (sign_up("ann").client, add_pair())
    id = id_of(complain(ann, second(30), description: "Loud."))
    settled = settle(officer, id, strayed)
    expect_refusal(correct_time(ann, id, second(1961)), 409, "not_near")
    expect_refusal(correct_place(ann, id, point(4000, 7001)), 409, "not_near")
    expect_refusal(correct_time(ann, id, Clock.now() + 1h), 400, "in_the_future")
    expect officer.get("/complaints/{id}").body == settled.body

    expect ann.patch("/complaints/{id}", saying("Very loud.")).status() == 200
    expect correct_place(ann, id, point(4000, 7000)).status() == 200
    expect correct_time(ann, id, second(1960)).status() == 200
    expect listed(officer, "/flights/{strayed}/complaints") == [id]

    // ABC1 is now the nearer, but the settlement decides, at the fix that's now closest.
    _ = correct_time(ann, id, second(10))
    moved = correct_place(ann, id, point(4000, 0))
    expect moved.json_at("flight.closest_fix") == json.encode(strayed_track[0])
    expect not moved.contains("member_id")
    expect_match(ann, id, strayed, "officer")
    expect officer.get("/complaints/{id}").json_at("settlements") == settled.json_at("settlements")
  })
}

test "a correction revives no settlement, and doesn't undo one on no flight" with scenarios {
  with_server(() => {
    (ann, Pair { officer, clear, strayed }) = (sign_up("ann").client, add_pair())
    id = id_of(complain(ann, second(30), description: "Loud."))
    for flight_id in [strayed, clear] { expect settle(officer, id, flight_id).status() == 200 }
    expect officer.delete("/flights/{clear}").status() == 204
    expect correct_time(ann, id, second(3000)).json_at("flight") == "null"
    expect correct_time(ann, id, second(160)).status() == 200
    expect_match(ann, id, strayed, "track")
    expect_review(officer, [id], [])

    _ = settle(officer, id, none)
    for count in [3000, 150] {
      shown = correct_time(ann, id, second(count))
      expect shown.json_at("flight") == "null" and shown.text_at("matched_by") == "officer"
    }

    expect_review(officer, [id], [])
  })
}

test "only the member who filed a complaint corrects it, whatever the body" with scenarios {
  with_server(() => {
    (ann, parties) = (sign_up("ann").client, hire_parties())
    Parties { officer, pilot, tower, panel } = parties
    path = "/complaints/" + id_of(complain(ann, second(30), description: "Loud."))
    filed = ann.get(path)
    others = [
      sign_up("bo").client,
      hire("kim", :known_resident),
      pilot,
      tower,
      panel,
      log_in("admin"),
    ]
    for body in [saying("Quiet."), `{}`, `{"at":null}`, `{"at":"2099-01-01T00:00:00Z"}`, `{`] {
      expect anonymous().patch(path, body).status() == 401
      expect officer.patch(path, body).status() == 403
      for other in others {
        refused = other.patch(path, body)
        expect refused.status() == 404
        expect refused.body == other.patch("/complaints/unknown", body).body
      }

      for member in [ann, officer] {
        expect member.patch("/complaints/unknown", body).status() == 404
      }
    }

    expect ann.get(path).body == filed.body
    own = id_of(complain(officer, second(30), description: "Loud."))
    expect correct_time(officer, own, second(160)).status() == 200
  })
}

test "a corrected complaint follows its new flight's ruling, and changes no case or other complaint"
    with scenarios {
  with_server(() => {
    (ann, bo) = (sign_up("ann").client, sign_up("bo").client)
    Pair { officer, strayed, .. } = add_pair()
    parties = parties_with(officer)
    path = take_case(parties, strayed, :confirmed)
    ruled = parties.panel.post("{path}/ruling", fine.replace("1500.50", "500"))
    id = id_of(complain(ann, second(30), description: "Loud."))
    other = complain(bo, second(160))
    expect latest_status(bo) == "upheld" and other.json_at("outcome.penalty") == "500.00"

    expect correct_time(ann, id, second(160)).json_at("outcome") == other.json_at("outcome")
    expect correct_time(ann, id, second(30)).json_at("outcome")
      == `{"status":"no_deviation_found","upheld":[],"reasons":null,"penalty":null}`
    expect officer.get(path).body == ruled.body
    expect bo.get("/complaints/{other.text_at("id")}").body == other.body
  })
}

test "corrections of different fields at once are both kept" with scenarios {
  with_server(() => {
    (ann, phone) = (sign_up("ann").client, log_in("ann"))
    id = id_of(complain(ann, second(30), description: "Loud."))
    statuses = simulate(only: [], () => tasks.map_index(2, i => match i {
      0 => correct_time(ann, id, second(160)).status()
      else => phone.patch("/complaints/{id}", saying("Very loud.")).status()
    }))

    shown = ann.get("/complaints/{id}")
    expect statuses == [200, 200] and shown.json_at("at") == json.encode(second(160))
    expect shown.text_at("description") == "Very loud."
  })
}

test "when a complaint is moved far away as it's settled, just one of those is taken"
    with scenarios {
  with_server(() => {
    (ann, Pair { officer, strayed, .. }) = (sign_up("ann").client, add_pair())
    id = id_of(complain(ann, second(30), description: "Loud."))
    statuses = simulate(only: [], () => tasks.map_index(2, i => match i {
      0 => settle(officer, id, strayed).status()
      else => correct_time(ann, id, second(3000)).status()
    }))

    shown = ann.get("/complaints/{id}")
    is_settled = shown.text_at("matched_by") == "officer"
    expect statuses == if is_settled { [200, 409] } else { [409, 200] }
    expect shown.json_at("at") == json.encode(second(if is_settled { 30 } else { 3000 }))
  })
}

test "a correction that's repeated under its key doesn't undo a later one" with scenarios {
  with_server(() => {
    ann = sign_up("ann").client
    id = id_of(complain(ann, second(30), description: "Loud."))
    repeating = ann.with_header("idempotency-key", "k")
    (first, later) = (correct_time(repeating, id, second(40)), correct_time(ann, id, second(50)))
    expect correct_time(repeating, id, second(40)).body == first.body
    expect ann.get("/complaints/{id}").body == later.body
  })
}
