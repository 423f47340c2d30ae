// These scenes run the real server on a simulated network, disk and clock.
import json
import random
import tasks
import time
import server/access_test { Customer }
import server/request_search
import server/scenarios { TestClient, anonymous, day, kill, start, wait }
import server/two_worlds
import ./role { Role }
import ./samples { fix, on_course, point, second, span, straying }
import ./scenes/steps {
  CaseStep, Pair, Parties, add_flight, add_pair, add_straying, airline, clear_track, complain,
  correct_place, correct_time, excusing, expect_match, expect_refusal, expect_review, fine, hire,
  hire_parties, house, id_of, latest_outcome, latest_status, listed, log_in, member_id,
  parties_with, saying, settle, sign_up, strayed_track, take_case, with_server,
}
import ./track { Fix }

test "a complaint follows the nearest flight, as tracks are supplied and withdrawn" with scenarios {
  with_server(() => {
    (ann, officer) = (sign_up("ann").client, hire("officer", :officer))
    filed = complain(ann, second(100), point(9500, 1500))
    path = "/complaints/{filed.text_at("id")}"
    expect filed.json_at("flight") == "null"

    farther = id_of(add_flight(officer, "ABC1", on_course(1)))
    expect ann.get(path).text_at("flight.id") == farther

    nearer = id_of(add_flight(officer, "ABC2", straying()))
    expect ann.get(path).text_at("flight.id") == nearer
    expect officer.get("/flights/{nearer}/complaints").text_at("items.0.id") == filed.text_at("id")
    expect officer.get("/flights/{farther}/complaints").int_at("items.size") == 0
    expect hire("pilot", airline("ABC")).get("/flights/{nearer}/complaints").status() == 403

    _ = officer.delete("/flights/{nearer}")
    expect ann.get(path).text_at("flight.id") == farther
  })
}

test "a complaint finds either end of the longest track" with scenarios {
  with_server(() => {
    (ann, officer) = (sign_up("ann").client, hire("officer", :officer))
    id = id_of(add_flight(officer, "ABC1", [fix(-3600, 0, 0, 500), fix(0, 0, 0, 500)]))
    for count in [-3720, 120] {
      expect complain(ann, second(count), point(0, 0)).text_at("flight.id") == id
    }

    for count in [-3721, 121] {
      expect complain(ann, second(count), point(0, 0)).json_at("flight") == "null"
    }

    expect officer.get("/flights/{id}/complaints").int_at("items.size") == 2
  })
}

test "a rough time gets a complaint onto the flight that was overhead" with scenarios {
  with_server(() => {
    (ann, pair) = (sign_up("ann").client, add_pair())
    exact = complain(ann, second(30))
    expect exact.text_at("flight.id") == pair.clear and exact.int_at("give_or_take_s") == 0
    expect exact.text_at("matched_by") == "track" and exact.json_at("settlements") == "[]"

    id = id_of(complain(ann, second(30), give_or_take_s: 150))
    rough = ann.get("/complaints/{id}")
    expect rough.text_at("flight.id") == pair.strayed and rough.int_at("give_or_take_s") == 150
    expect rough.json_at("flight.closest_fix") == json.encode(strayed_track[1])
  })
}

test "the widest span matches a flight 17 minutes away, and is in its list" with scenarios {
  with_server(() => {
    (ann, Pair { officer, strayed, .. }) = (sign_up("ann").client, add_pair())
    late = complain(ann, second(1180), give_or_take_s: 900)
    expect late.text_at("flight.id") == strayed
    expect complain(ann, second(1181), give_or_take_s: 900).json_at("flight") == "null"
    expect listed(officer, "/flights/{strayed}/complaints") == [late.text_at("id")]
  })
}

test "an officer sees each candidate's closest fix and status, nearest first" with scenarios {
  with_server(() => {
    (ann, Pair { officer, clear, strayed }) = (sign_up("ann").client, add_pair())
    shown = officer.get("/complaints/{id_of(complain(ann, second(30)))}/candidates")
    expect shown.int_at("items.size") == 2
    for i, (id, callsign, closest, status) in [
      (clear, "ABC1", clear_track[1], "no_deviation_found"),
      (strayed, "ABC2", strayed_track[1], "apparent_breach"),
    ] {
      expect shown.text_at("items.{i}.id") == id and shown.text_at("items.{i}.callsign") == callsign
      expect shown.json_at("items.{i}.closest_fix") == json.encode(closest)
      expect shown.text_at("items.{i}.status") == status
    }
  })
}

test "a flight is a candidate up to 30 minutes and 5 km away" with scenarios {
  with_server(() => {
    (ann, Pair { officer, strayed, .. }) = (sign_up("ann").client, add_pair())
    for (count, north, size) in [(1960, 2000, 1), (1961, 2000, 0), (160, 7000, 1), (160, 7001, 0)] {
      id = id_of(complain(ann, second(count), point(4000, north)))
      shown = officer.get("/complaints/{id}/candidates")
      expect shown.int_at("items.size") == size
      expect size == 0 or shown.text_at("items.0.id") == strayed
    }
  })
}

test "a complaint needs review if the widest span would match a flight that strayed"
    with scenarios {
  with_server(() => {
    (ann, officer) = (sign_up("ann").client, add_pair().officer)
    exact = id_of(complain(ann, second(30)))
    rough = id_of(complain(ann, second(30), give_or_take_s: 150))
    beneath = id_of(complain(ann, second(10), point(4000, 0)))
    expect ann.get("/complaints/{beneath}").text_at("flight.callsign") == "ABC1"
    expect_review(officer, [exact], [beneath, rough])
    expect listed(officer, "/complaints") == [beneath, rough, exact]
    expect officer.get("/complaints?needs_review=maybe").status() == 400
    expect ann.get("/complaints?needs_review=true").status() == 403
  })
}

test "a complaint needs review if it has a candidate but no flight" with scenarios {
  with_server(() => {
    (ann, officer) = (sign_up("ann").client, add_pair().officer)
    rough = id_of(complain(ann, second(1181), give_or_take_s: 900))
    (late, too_late) = (id_of(complain(ann, second(1960))), id_of(complain(ann, second(1961))))
    expect_review(officer, [late, rough], [too_late])
  })
}

test "a complaint is settled only on a candidate, and is then in its list" with scenarios {
  with_server(() => {
    (ann, Pair { officer, clear, strayed }) = (sign_up("ann").client, add_pair())
    late = id_of(complain(ann, second(1960)))
    too_late = id_of(complain(ann, second(1961)))
    early = id_of(complain(ann, second(-1650)))
    expect ann.get("/complaints/{late}").json_at("flight") == "null"
    for other in [clear, "nothing", ""] {
      expect_refusal(settle(officer, late, other), 409, "not_near")
    }

    expect_refusal(settle(officer, too_late, strayed), 409, "not_near")

    for id in [late, early] { expect settle(officer, id, strayed).status() == 200 }
    expect listed(officer, "/flights/{strayed}/complaints") == [early, late]
  })
}

const overhead_track: List<Fix> = [fix(20, 3000, 0, 500), fix(30, 4000, 2000, 500)]

test "a settlement outlasts a nearer track and a restart, until its flight is withdrawn"
    with scenarios {
  with_server(() => {
    (ann, Pair { officer, clear, strayed }) = (sign_up("ann").client, add_pair())
    (first, other) = (id_of(complain(ann, second(30))), id_of(complain(ann, second(30))))
    settled = settle(officer, first, strayed)
    expect settled.status() == 200 and settled.body == officer.get("/complaints/{first}").body
    expect settled.json_at("flight.closest_fix") == json.encode(strayed_track[1])
    expect settled.text_at("outcome.status") == "apparent_breach"
    expect listed(officer, "/flights/{strayed}/complaints") == [first]
    expect listed(officer, "/flights/{clear}/complaints") == [other]
    expect_review(officer, [other], [first])

    overhead = id_of(add_flight(officer, "ABC3", overhead_track))
    expect_match(ann, other, overhead, "track")
    expect_match(ann, first, strayed, "officer")
    kill()
    start([])
    expect_match(ann, first, strayed, "officer")

    expect settle(officer, first, overhead).status() == 200
    expect officer.delete("/flights/{overhead}").status() == 204
    for id in [first, other] { expect_match(ann, id, clear, "track") }
    expect listed(officer, "/flights/{clear}/complaints") == [other, first]
    history = ann.get("/complaints/{first}")
    expect history.int_at("settlements.size") == 2
    expect [0, 1].map(i => history.text_at("settlements.{i}.flight_id")) == [strayed, overhead]

    again = id_of(add_flight(officer, "ABC3", overhead_track))
    for id in [first, other] { expect_match(ann, id, again, "track") }
    expect_review(officer, [first], [other])

    not_ours = settle(officer, first, none)
    expect not_ours.json_at("flight") == "null" and not_ours.text_at("matched_by") == "officer"
    expect not_ours.text_at("outcome.status") == "no_matching_flight"
    expect not_ours.int_at("settlements.size") == 3
    expect not_ours.json_at("settlements.2.flight_id") == "null"
    expect listed(officer, "/flights/{again}/complaints") == [other]
    expect_review(officer, [], [other, first])
  })
}

test "settled complaints follow their flight's ruling, and leave its case as it was"
    with scenarios {
  with_server(() => {
    Pair { officer, clear, strayed } = add_pair()
    parties = parties_with(officer)
    path = take_case(parties, strayed, :confirmed)
    ruled = parties.panel.post("{path}/ruling", fine.replace("1500.50", "500"))

    residents = List.filled_by(3, number => sign_up("resident{number}").client)
    ids = residents.map(resident => id_of(complain(resident, second(30))))
    for i, resident in residents {
      _ = settle(officer, ids[i], strayed)
      expect latest_status(resident) == "upheld"
      expect latest_outcome(resident).contains(`"penalty":500.00`)
    }

    _ = settle(officer, ids[0], clear)
    expect latest_outcome(residents[0])
      == `{"status":"no_deviation_found","upheld":[],"reasons":null,"penalty":null}`
    expect officer.get(path).body == ruled.body
  })
}

test "only an officer sees candidates or settles, whether or not the complaint exists"
    with scenarios {
  with_server(() => {
    (ann, Pair { officer, strayed, .. }) = (sign_up("ann").client, add_pair())
    id = id_of(complain(ann, second(30)))
    others = [
      ann,
      hire("kim", :known_resident),
      hire("pilot", airline("ABC")),
      hire("tower", :air_traffic),
      hire("panel", :panel),
      log_in("admin"),
    ]
    for other in others {
      for asked in [id, "unknown"] {
        expect other.get("/complaints/{asked}/candidates").status() == 403
        expect settle(other, asked, strayed).status() == 403
        expect other.post("/complaints/{asked}/settlements", `{}`).status() == 403
      }
    }

    expect officer.get("/complaints/unknown/candidates").status() == 404
    expect settle(officer, "unknown", strayed).status() == 404
  })
}

test "a resident reads a settlement but not who made it, and it stays if its officer leaves"
    with scenarios {
  with_server(() => {
    (ann, Pair { officer, strayed, .. }) = (sign_up("ann").client, add_pair())
    id = id_of(complain(ann, second(30)))
    deputy = hire("deputy", :officer)
    deputy_id = member_id("deputy")
    wait(1m)
    asked_at = Clock.now().round_down(1ms)
    _ = settle(deputy, id, strayed, "It was the second one.")
    answered_at = Clock.now()
    expect deputy.delete("/me").status() == 204
    wait(2s)

    own = ann.get("/complaints/{id}")
    expect own.text_at("settlements.0.note") == "It was the second one."
    expect time.parse(own.text_at("settlements.0.at")) is some(at) and asked_at <= at <= answered_at
    for shown in [own, ann.get("/me/complaints")] {
      expect not shown.contains("member_id") and not shown.contains(deputy_id)
    }

    staff = officer.get("/complaints/{id}")
    expect staff.text_at("settlements.0.note") == "It was the second one."
    expect staff.text_at("settlements.0.member_id") == deputy_id
    expect sign_up("bo").client.get("/complaints/{id}").status() == 404
  })
}

test "a settlement needs a flight_id, and a note of 1 to 1,000 bytes" with scenarios {
  with_server(() => {
    (ann, Pair { officer, strayed, .. }) = (sign_up("ann").client, add_pair())
    id = id_of(complain(ann, second(30)))
    for note in ["", " \n", "é".repeat(500) + "a"] {
      expect settle(officer, id, strayed, note).status() == 400
    }

    for body in [`{"note":"By radar."}`, `{"flight_id":null}`, `{"flight_id":7,"note":"Seven."}`] {
      expect officer.post("/complaints/{id}/settlements", body).status() == 400
    }

    expect settle(officer, id, strayed, "é".repeat(500)).int_at("settlements.size") == 1
  })
}

test "a complaint is settled 20 times, even when officers go for the last at once" with scenarios {
  with_server(() => {
    (ann, Pair { officer, strayed, .. }) = (sign_up("ann").client, add_pair())
    id = id_of(complain(ann, second(30)))
    officers = [officer, hire("deputy", :officer), hire("chief", :officer)]
    for _ in 0..18 { expect settle(officer, id, none).status() == 200 }
    replies =
      simulate(only: [], () => tasks.map_index(3, i => settle(officers[i], id, strayed, "No. {i}")))
    expect replies.map(reply => reply.status()).sorted() == [200, 200, 409]

    shown = officer.get("/complaints/{id}")
    expect shown.int_at("settlements.size") == 20
    for i, reply in replies { expect shown.contains("No. {i}") == (reply.status() == 200) }
    expect_refusal(settle(officer, id, none), 409, "too_many_settlements")
  })
}

test "a flight that's withdrawn as it's settled on isn't shown" with scenarios {
  with_server(() => {
    (ann, Pair { officer, clear, strayed }) = (sign_up("ann").client, add_pair())
    (id, deputy) = (id_of(complain(ann, second(30))), hire("deputy", :officer))
    statuses = simulate(only: [], () => tasks.map_index(2, i => match i {
      0 => settle(officer, id, strayed).status()
      else => deputy.delete("/flights/{strayed}").status()
    }))

    is_settled = ann.get("/complaints/{id}").int_at("settlements.size") == 1
    expect statuses == if is_settled { [200, 204] } else { [409, 204] }
    expect_match(ann, id, clear, "track")
  })
}

test "a corrected time moves a complaint to its flight at once, and outlasts a restart"
    with scenarios {
  with_server(() => {
    (ann, Pair { officer, clear, strayed }) = (sign_up("ann").client, add_pair())
    id = id_of(complain(ann, second(30), description: "Loud."))
    filed = ann.get("/complaints/{id}")
    expect filed.text_at("flight.id") == clear and filed.json_at("corrected_at") == "null"
    expect_review(officer, [id], [])

    wait(1m)
    asked_at = Clock.now().round_down(1ms)
    corrected = correct_time(ann, id, second(160))
    expect corrected.status() == 200 and corrected.json_at("at") == json.encode(second(160))
    expect time.parse(corrected.text_at("corrected_at")) is some(at)
      and asked_at <= at <= Clock.now()
    expect corrected.text_at("flight.id") == strayed
    expect corrected.json_at("flight.closest_fix") == json.encode(strayed_track[1])
    expect corrected.text_at("outcome.status") == "apparent_breach"
    for field in ["id", "resident_id", "filed_at", "place", "description"] {
      expect corrected.json_at(field) == filed.json_at(field)
    }

    expect listed(officer, "/flights/{strayed}/complaints") == [id]
    expect listed(officer, "/flights/{clear}/complaints").is_empty()
    expect_review(officer, [], [id])
    expect listed(ann, "/me/complaints") == [id]
    kill()
    start([])
    expect ann.get("/complaints/{id}").body == corrected.body
  })
}

test "a complaint that's corrected to another day leaves each list, and can come back"
    with scenarios {
  with_server(() => {
    (ann, Pair { officer, clear, strayed }) = (sign_up("ann").client, add_pair())
    id = id_of(complain(ann, second(30), description: "Loud."))
    wait(day)
    away = correct_time(ann, id, second(86_560))
    expect away.text_at("outcome.status") == "no_matching_flight"
    expect officer.get("/complaints/{id}/candidates").json_at("items") == "[]"
    for flight_id in [clear, strayed] {
      expect listed(officer, "/flights/{flight_id}/complaints").is_empty()
    }

    wait(1m)
    expect correct_time(ann, id, second(160)).text_at("corrected_at") > away.text_at("corrected_at")
    near = officer.get("/complaints/{id}/candidates")
    expect near.int_at("items.size") == 2
    expect [0, 1].map(i => near.text_at("items.{i}.id")) == [strayed, clear]
    expect listed(officer, "/flights/{strayed}/complaints") == [id]
  })
}

test "a flight's list goes by filing, so a correction between pages drops and repeats nothing"
    with scenarios {
  with_server(() => {
    (ann, Pair { officer, strayed, .. }) = (sign_up("ann").client, add_pair())
    a = id_of(complain(ann, second(160)))
    b = id_of(complain(ann, second(170)))
    c = id_of(complain(ann, second(180)))
    path = "/flights/{strayed}/complaints?limit=2"
    rounds: List<List<(Text, Int)>> = [[(a, 190)], [(a, 160), (c, 155)]]
    for corrections in rounds {
      first = officer.get(path)
      expect [0, 1].map(i => first.text_at("items.{i}.id")) == [c, b]
      for (id, count) in corrections {
        expect correct_time(ann, id, second(count)).text_at("flight.id") == strayed
      }

      expect listed(officer, "{path}&from={first.text_at("next")}") == [a]
    }
  })
}

test "paging gives each of a flight's complaints once, latest filed first, however they move" (
  seed: u64,
) with scenarios {
  with_server(() => {
    (ann, officer) = (sign_up("ann").client, hire("officer", :officer))
    wait(day)

    // The flight begins at either end of an hour, and is as short or as long as one can be.
    var rng = random.new(seed)
    (from, length) = ([0, 1800, 3599][rng.below(3)], [1, 3600][rng.below(2)])
    fixes = [fix(from, 4000, 0, 1000), fix(from + length, 4000, 0, 1000)]
    flight_id = id_of(add_flight(officer, "ABC1", fixes))

    // Those that are settled on it reach the furthest, and the others can also leave its list.
    furthest = [from - 1800, from, from + length, from + length + 1800]
    anywhere = [from - 120, from, from + length + 120, from + length + 121, -86_400]
    ids = List.filled_by(10, i => {
      id_of(complain(ann, second(if i % 2 == 0 { furthest[rng.below(4)] } else { from })))
    })

    for i in 0..10 by 2 { expect settle(officer, ids[i], flight_id).status() == 200 }

    var left_list = List<Text>()
    found = listed(officer, "/flights/{flight_id}/complaints?limit={1 + rng.below(3)}", () => {
      expect complain(ann, second(from)).status() == 201
      for _ in 0..3 {
        i = rng.below(10)
        count = if i % 2 == 0 { furthest[rng.below(4)] } else { anywhere[rng.below(5)] }
        if correct_time(ann, ids[i], second(count)).json_at("flight") == "null" {
          left_list.push(ids[i])
        }
      }
    })

    expect found == ids.reversed().filter(id => found.has(id) or not left_list.has(id))
  })
}

test "a field that a correction leaves out keeps its value" with scenarios {
  with_server(() => {
    (ann, Pair { clear, strayed, .. }) = (sign_up("ann").client, add_pair())
    id = id_of(complain(ann, second(30), description: "Loud."))
    rough = ann.patch("/complaints/{id}", `{"give_or_take_s":150}`)
    expect rough.text_at("flight.id") == strayed and rough.text_at("description") == "Loud."

    silent = ann.patch("/complaints/{id}", `{"description":""}`)
    expect silent.text_at("description") == "" and silent.int_at("give_or_take_s") == 150
    expect silent.text_at("flight.id") == strayed

    moved = correct_place(ann, id, point(4000, 0))
    expect moved.text_at("flight.id") == clear and moved.json_at("at") == json.encode(second(30))
    expect moved.json_at("flight.closest_fix") == json.encode(clear_track[1])
    expect ann.patch("/complaints/{id}", `{"give_or_take_s":0}`).int_at("give_or_take_s") == 0
  })
}

test "a correction is checked as a filing is, and one that's refused changes nothing"
    with scenarios {
  with_server(() => {
    (ann, _) = (sign_up("ann").client, add_pair())
    id = id_of(complain(ann, second(30), description: "Loud."))
    path = "/complaints/{id}"
    filed = ann.get(path)
    for body in [`{}`, "", "null", "[]", saying("a".repeat(4001))] {
      expect ann.patch(path, body).status() == 400
    }

    for field in [
      `"at":null`,
      `"give_or_take_s":null`,
      `"place":null`,
      `"description":null`,
      `"at":"0000-01-01T00:00:00+23:59"`,
      `"give_or_take_s":901`,
      `"give_or_take_s":-1`,
      `"place":{"east":4000}`,
      `"place":{"east":0,"north":0,"up":0}`,
      `"filed_at":"2027-03-01T08:00:00Z"`,
      `"corrected_at":null`,
      `"settlements":[]`,
    ] {
      good = if field.contains("description") { `"give_or_take_s":1` } else { `"description":""` }
      expect ann.patch(path, "\{{field}}").status() == 400
      expect ann.patch(path, "\{{good},{field}}").status() == 400
    }

    now = Clock.now().round_down(1ms)
    early = ann.patch(path, json.object().put("description", "Hm.").put("at", now + 10m).finish())
    expect_refusal(early, 400, "in_the_future")
    expect ann.get(path).body == filed.body and filed.json_at("corrected_at") == "null"

    expect correct_time(ann, id, now + 2m).status() == 200
    expect ann.patch(path, saying("a".repeat(4000))).status() == 200
  })
}

test "a settled complaint can be corrected only while its flight stays a candidate" with scenarios {
  with_server(() => {
    (ann, Pair { officer, strayed, .. }) = (sign_up("ann").client, add_pair())
    id = id_of(complain(ann, second(30), description: "Loud."))
    settled = settle(officer, id, strayed)
    expect_refusal(correct_time(ann, id, second(1961)), 409, "not_near")
    expect_refusal(correct_place(ann, id, point(4000, 7001)), 409, "not_near")
    expect_refusal(correct_time(ann, id, Clock.now() + 1h), 400, "in_the_future")
    expect officer.get("/complaints/{id}").body == settled.body

    expect ann.patch("/complaints/{id}", saying("Very loud.")).status() == 200
    expect correct_place(ann, id, point(4000, 7000)).status() == 200
    expect correct_time(ann, id, second(1960)).status() == 200
    expect listed(officer, "/flights/{strayed}/complaints") == [id]

    // ABC1 is now the nearer, but the settlement decides, at the fix that's now closest.
    _ = correct_time(ann, id, second(10))
    moved = correct_place(ann, id, point(4000, 0))
    expect moved.json_at("flight.closest_fix") == json.encode(strayed_track[0])
    expect not moved.contains("member_id")
    expect_match(ann, id, strayed, "officer")
    expect officer.get("/complaints/{id}").json_at("settlements") == settled.json_at("settlements")
  })
}

test "a correction revives no settlement, and doesn't undo one on no flight" with scenarios {
  with_server(() => {
    (ann, Pair { officer, clear, strayed }) = (sign_up("ann").client, add_pair())
    id = id_of(complain(ann, second(30), description: "Loud."))
    for flight_id in [strayed, clear] { expect settle(officer, id, flight_id).status() == 200 }
    expect officer.delete("/flights/{clear}").status() == 204
    expect correct_time(ann, id, second(3000)).json_at("flight") == "null"
    expect correct_time(ann, id, second(160)).status() == 200
    expect_match(ann, id, strayed, "track")
    expect_review(officer, [id], [])

    _ = settle(officer, id, none)
    for count in [3000, 150] {
      shown = correct_time(ann, id, second(count))
      expect shown.json_at("flight") == "null" and shown.text_at("matched_by") == "officer"
    }

    expect_review(officer, [id], [])
  })
}

test "a complaint that's put right after it was settled on no flight needs review" with scenarios {
  with_server(() => {
    (ann, Pair { officer, strayed, .. }) = (sign_up("ann").client, add_pair())
    wait(day)
    id = id_of(complain(ann, second(86_560)))
    expect settle(officer, id, none).status() == 200
    corrected = correct_time(ann, id, second(160))
    expect corrected.status() == 200 and corrected.text_at("matched_by") == "officer"
    expect corrected.text_at("outcome.status") == "no_matching_flight"
    expect_review(officer, [id], [])
    kill()
    start([])
    expect_review(officer, [id], [])

    expect settle(officer, id, strayed).status() == 200
    expect latest_status(ann) == "apparent_breach"
    expect_review(officer, [], [id])
  })
}

test "a settled complaint needs review once it has moved, even back, but not for its words"
    with scenarios {
  with_server(() => {
    (ann, Pair { officer, clear, .. }) = (sign_up("ann").client, add_pair())
    wait(day)
    id = id_of(complain(ann, second(30), point(4000, 0), give_or_take_s: 150))
    expect settle(officer, id, clear).status() == 200
    expect ann.patch("/complaints/{id}", saying("Loud.")).status() == 200
    expect_review(officer, [], [id])
    expect correct_time(ann, id, second(30)).status() == 200
    expect_review(officer, [], [id])
    expect_refusal(correct_time(ann, id, second(86_560)), 409, "not_near")
    expect_review(officer, [], [id])

    moved = correct_place(ann, id, house)
    expect moved.text_at("flight.id") == clear and moved.int_at("give_or_take_s") == 150
    expect_review(officer, [id], [])
    expect listed(officer, "/flights/{clear}/complaints") == [id]
    expect correct_place(ann, id, point(4000, 0)).status() == 200
    expect ann.patch("/complaints/{id}", saying("Very loud.")).status() == 200
    expect_review(officer, [id], [])
  })
}

test "a correction asks for review only while the complaint can be settled again" with scenarios {
  with_server(() => {
    (ann, Pair { officer, clear, .. }) = (sign_up("ann").client, add_pair())
    id = id_of(complain(ann, second(30)))
    for _ in 0..19 { expect settle(officer, id, clear).status() == 200 }
    expect ann.patch("/complaints/{id}", `{"give_or_take_s":60}`).status() == 200
    expect_review(officer, [id], [])

    expect settle(officer, id, clear).status() == 200
    corrected = correct_time(ann, id, second(160))
    expect corrected.status() == 200 and corrected.text_at("flight.id") == clear
    expect_review(officer, [], [id])
  })
}

// Each field has few values, so that it's often sent unchanged, or put back.
fn random_correction(edit rng: random.Rng) -> Text {
  var body = json.object()
  if rng.below(3) == 0 { body = body.put("at", second([30, 160, 3000][rng.below(3)])) }
  if rng.below(3) == 0 { body = body.put("give_or_take_s", 150 * rng.below(2)) }
  if rng.below(3) == 0 { body = body.put("place", point(4000, 2000 * rng.below(2))) }
  if rng.below(2) == 0 { body = body.put("description", "No. {rng.below(2)}") }
  body.finish()
}

test "a settled complaint needs review just if it has moved since, and can be settled again" (
  seed: u64,
) with scenarios {
  with_server(() => {
    (ann, Pair { officer, clear, strayed }) = (sign_up("ann").client, add_pair())
    id = id_of(complain(ann, second(30)))
    choices: List<Text?> = [none, clear, strayed]

    // These are the times, spans and places that it has shown since it was last settled.
    var rng = random.new(seed), shown = Set<List<Text>>(), count = 0
    for step in 0..90 {
      if step == 0 or rng.below(3) == 0 {
        if settle(officer, id, choices[rng.below(3)]).status() == 200 {
          shown = Set()
          count += 1
        }
      } else {
        _ = ann.patch("/complaints/{id}", random_correction(edit rng))
      }

      current = ann.get("/complaints/{id}")
      shown.add(["at", "give_or_take_s", "place"].map(field => current.json_at(field)))
      if shown.size > 1 and count < 20 {
        expect_review(officer, [id], [])
      } else {
        expect_review(officer, [], [id])
      }
    }
  })
}

test "only the member who filed a complaint corrects it, whatever the body" with scenarios {
  with_server(() => {
    (ann, parties) = (sign_up("ann").client, hire_parties())
    Parties { officer, pilot, tower, panel } = parties
    path = "/complaints/" + id_of(complain(ann, second(30), description: "Loud."))
    filed = ann.get(path)
    others = [
      sign_up("bo").client,
      hire("kim", :known_resident),
      pilot,
      tower,
      panel,
      log_in("admin"),
    ]
    for body in [saying("Quiet."), `{}`, `{"at":null}`, `{"at":"2099-01-01T00:00:00Z"}`, `{`] {
      expect anonymous().patch(path, body).status() == 401
      expect officer.patch(path, body).status() == 403
      for other in others {
        refused = other.patch(path, body)
        expect refused.status() == 404
        expect refused.body == other.patch("/complaints/unknown", body).body
      }

      for member in [ann, officer] {
        expect member.patch("/complaints/unknown", body).status() == 404
      }
    }

    expect ann.get(path).body == filed.body
    own = id_of(complain(officer, second(30), description: "Loud."))
    expect correct_time(officer, own, second(160)).status() == 200
  })
}

test "a corrected complaint follows its new flight's ruling, and changes no case or other complaint"
    with scenarios {
  with_server(() => {
    (ann, bo) = (sign_up("ann").client, sign_up("bo").client)
    Pair { officer, strayed, .. } = add_pair()
    parties = parties_with(officer)
    path = take_case(parties, strayed, :confirmed)
    ruled = parties.panel.post("{path}/ruling", fine.replace("1500.50", "500"))
    id = id_of(complain(ann, second(30), description: "Loud."))
    other = complain(bo, second(160))
    expect latest_status(bo) == "upheld" and other.json_at("outcome.penalty") == "500.00"

    expect correct_time(ann, id, second(160)).json_at("outcome") == other.json_at("outcome")
    expect correct_time(ann, id, second(30)).json_at("outcome")
      == `{"status":"no_deviation_found","upheld":[],"reasons":null,"penalty":null}`
    expect officer.get(path).body == ruled.body
    expect bo.get("/complaints/{other.text_at("id")}").body == other.body
  })
}

test "corrections of different fields at once are both kept" with scenarios {
  with_server(() => {
    (ann, phone) = (sign_up("ann").client, log_in("ann"))
    id = id_of(complain(ann, second(30), description: "Loud."))
    statuses = simulate(only: [], () => tasks.map_index(2, i => match i {
      0 => correct_time(ann, id, second(160)).status()
      else => phone.patch("/complaints/{id}", saying("Very loud.")).status()
    }))

    shown = ann.get("/complaints/{id}")
    expect statuses == [200, 200] and shown.json_at("at") == json.encode(second(160))
    expect shown.text_at("description") == "Very loud."
  })
}

test "when a complaint is moved far away as it's settled, just one of those is taken"
    with scenarios {
  with_server(() => {
    (ann, Pair { officer, strayed, .. }) = (sign_up("ann").client, add_pair())
    id = id_of(complain(ann, second(30), description: "Loud."))
    statuses = simulate(only: [], () => tasks.map_index(2, i => match i {
      0 => settle(officer, id, strayed).status()
      else => correct_time(ann, id, second(3000)).status()
    }))

    shown = ann.get("/complaints/{id}")
    is_settled = shown.text_at("matched_by") == "officer"
    expect statuses == if is_settled { [200, 409] } else { [409, 200] }
    expect shown.json_at("at") == json.encode(second(if is_settled { 30 } else { 3000 }))
  })
}

test "a correction that's repeated under its key doesn't undo a later one" with scenarios {
  with_server(() => {
    ann = sign_up("ann").client
    id = id_of(complain(ann, second(30), description: "Loud."))
    repeating = ann.with_header("idempotency-key", "k")
    (first, later) = (correct_time(repeating, id, second(40)), correct_time(ann, id, second(50)))
    expect correct_time(repeating, id, second(40)).body == first.body
    expect ann.get("/complaints/{id}").body == later.body
  })
}

test "an officer opens one case for a flight that deviated, which only its airline is shown"
    with scenarios {
  with_server(() => {
    officer = hire("officer", :officer)
    (own, rival) = (hire("own", airline("ABC")), hire("rival", airline("XYZ")))
    id = add_straying(officer)
    path = "/flights/{id}/case"
    expect own.post(path, "").status() == 403
    expect officer.post(path, "").int_at("deviations.size") == 2
    expect_refusal(officer.post(path, ""), 409, "has_case")
    expect_refusal(officer.delete("/flights/{id}"), 409, "has_case")

    expect own.get("/cases?stage=awaiting_reply").text_at("items.0.flight_id") == id
    expect own.get("/cases?stage=upheld").int_at("items.size") == 0
    expect rival.get("/cases").int_at("items.size") == 0
    expect own.get(path).status() == 200 and rival.get(path).status() == 404
  })
}

test "the case that was opened last is listed first, whenever its flight was supplied"
    with scenarios {
  with_server(() => {
    (pilot, Pair { officer, strayed, .. }) = (hire("pilot", airline("ABC")), add_pair())
    wait(day)
    later_track = [fix(9000, 3000, 0, 1000), fix(9010, 4000, 2000, 1000)]
    later = id_of(add_flight(officer, "ABC3", later_track))
    for id in [later, strayed] {
      expect officer.post("/flights/{id}/case", "").status() == 201
      wait(1s)
    }

    for reader in [pilot, officer] {
      for query in ["", "stage=awaiting_reply", "limit=1"] {
        expect listed(reader, "/cases?{query}", () => {}) == [strayed, later]
      }
    }

    expect pilot.post("/flights/{later}/case/reply", excusing([])).status() == 200
    expect listed(pilot, "/cases") == [strayed, later]
    kill()
    start([])
    expect listed(pilot, "/cases") == [strayed, later]
  })
}

fn open_next(officer: TestClient, edit unopened: List<Text>) -> Text? {
  id = try unopened.pop()
  wait(1s)
  expect officer.post("/flights/{id}/case", "").status() == 201
  id
}

test "paging gives each case once, latest opened first, whatever is done between pages" (seed: u64)
    with scenarios {
  is_filtered = each(false, true)
  with_server(() => {
    Parties { officer, pilot, .. } = hire_parties()
    flights = List.filled_by(12, i => id_of(add_flight(officer, "ABC{i}", straying(i))))
    var rng = random.new(seed), unopened = copy flights, replied = List<Text>()
    rng.shuffle(edit unopened)
    opened = List.filled_by(8, _ => open_next(officer, edit unopened) else panic("there are 12"))

    stage = if is_filtered { "awaiting_reply" } else { "" }
    found = listed(pilot, "/cases?limit={1 + rng.below(3)}&stage={stage}", () => {
      match rng.below(3) {
        0 => _ = open_next(officer, edit unopened)
        1 => {
          id = opened[rng.below(opened.size)]
          _ = pilot.post("/flights/{id}/case/reply", excusing([]))
          replied.push(id)
        }
        else => {
          kill()
          start([])
        }
      }
    })

    // A case that left the stage meanwhile is listed only if its page came first.
    expect found
      == opened.reversed().filter(id => found.has(id) or not (is_filtered and replied.has(id)))
  })
}

test "no case can be opened over what a gap hides" with scenarios {
  with_server(() => {
    officer = hire("officer", :officer)
    flight = add_flight(officer, "ABC1", straying()[..5] + straying()[13..])
    expect flight.int_at("gaps.size") == 1
    expect_refusal(officer.post("/flights/{flight.text_at("id")}/case", ""), 409, "no_deviation")
  })
}

test "a case can be opened on a low fix that's on a gate, just after a gap" with scenarios {
  with_server(() => {
    officer = hire("officer", :officer)
    fixes = [fix(0, 3500, 0, 400), fix(16, 5000, 0, 500), fix(21, 5500, 0, 550)]
    flight = add_flight(officer, "ABC1", fixes)
    expect flight.int_at("gaps.size") == 1 and flight.int_at("findings.size") == 1
    expect flight.int_at("findings.0.low_pass.height_ft") == 500

    opened = officer.post("/flights/{flight.text_at("id")}/case", "")
    expect opened.status() == 201
    expect opened.json_at("deviations") == json.encode([span(:too_low, 16, 16)])
  })
}

test "a flight that's first seen late is recorded and matched, but has no case" with scenarios {
  with_server(() => {
    (ann, officer) = (hire("ann", :known_resident), hire("officer", :officer))
    flight = add_flight(officer, "ABC1", [fix(0, 19_800, 3000, 3000), fix(10, 18_800, 3000, 3000)])
    expect flight.status() == 201 and flight.int_at("findings.size") == 0

    opened = officer.post("/flights/{flight.text_at("id")}/case", "")
    expect_refusal(opened, 409, "no_deviation")
    expect complain(ann, second(0), point(19_800, 3000)).text_at("flight.id")
      == flight.text_at("id")
  })
}

test "a case goes from the airline to air traffic to the panel" with scenarios {
  with_server(() => {
    parties = hire_parties()
    Parties { officer, pilot, tower, panel } = parties
    path = take_case(parties, add_straying(officer), :opened)
    claimed = excusing([span(:off_corridor, 0, 200), span(:too_low, 0, 200)])
    expect hire("rival", airline("XYZ")).post("{path}/reply", claimed).status() == 404
    expect officer.post("{path}/reply", claimed).status() == 403
    expect pilot.post("{path}/reply", claimed.replace("00.000Z", "00.500Z")).status() == 400
    expect pilot.post("{path}/reply", claimed).int_at("unexcused.size") == 2

    expect pilot.post("{path}/confirmation", claimed).status() == 403
    expect panel.post("{path}/ruling", fine).status() == 409
    confirmed = tower.post("{path}/confirmation", excusing([span(:off_corridor, 0, 100)]))
    left = [span(:too_low, 55, 55), span(:off_corridor, 101, 120)]
    expect confirmed.json_at("unexcused") == json.encode(left)

    expect tower.post("{path}/ruling", fine).status() == 403
    expect panel.post("{path}/ruling", fine.replace("1500.50", "0")).status() == 400
    expect panel.post("{path}/ruling", fine).json_at("ruling.upheld") == json.encode([left[0]])
    expect pilot.get(path).json_at("ruling.penalty") == "1500.50"
  })
}

test "a case goes on after 14 days without a reply" with scenarios {
  with_server(() => {
    parties = hire_parties()
    Parties { officer, tower, .. } = parties
    path = take_case(parties, add_straying(officer), :opened)
    wait(day * 13)
    expect tower.post("{path}/confirmation", excusing([])).status() == 409
    wait(day)
    expect tower.get("/cases?stage=awaiting_confirmation").int_at("items.size") == 1
    expect tower.post("{path}/confirmation", excusing([])).text_at("stage") == "awaiting_ruling"
  })
}

fn excusing_turns(spans: [(Int, Int)]) -> Text {
  excusing(spans.map(((from, to)) => span(:off_corridor, from, to)))
}

test "an excuse that misses its flight is refused, and the right one can follow" with scenarios {
  with_server(() => {
    parties = hire_parties()
    Parties { officer, pilot, tower, .. } = parties
    path = take_case(parties, id_of(add_flight(officer, "ABC2", strayed_track)), :opened)
    an_hour_out = excusing_turns([(3750, 3770)])
    expect_refusal(tower.post("{path}/confirmation", an_hour_out), 409, "wrong_stage")
    expect_refusal(pilot.post("{path}/reply", an_hour_out), 400, "outside_the_flight")
    replied = pilot.post("{path}/reply", excusing([]))
    expect replied.status() == 200
    expect_refusal(pilot.post("{path}/reply", an_hour_out), 409, "wrong_stage")

    for missed in [(3750, 3770), (140, 149), (161, 170)] {
      refused = tower.post("{path}/confirmation", excusing_turns([missed]))
      expect_refusal(refused, 400, "outside_the_flight")
    }

    one_of_two = excusing_turns([(160, 170), (3750, 3770)])
    expect_refusal(tower.post("{path}/confirmation", one_of_two), 400, "outside_the_flight")
    expect officer.get(path).body == replied.body and replied.json_at("confirmation") == "null"

    confirmed = tower.post("{path}/confirmation", excusing_turns([(160, 170)]))
    expect confirmed.status() == 200 and confirmed.text_at("stage") == "excused"
  })
}

test "an excuse that shares a second with its flight is taken, even if it excuses nothing"
    with scenarios {
  with_server(() => {
    parties = hire_parties()
    Parties { officer, pilot, tower, .. } = parties
    path = take_case(parties, id_of(add_flight(officer, "ABC2", strayed_track)), :opened)
    expect pilot.post("{path}/reply", excusing_turns([(0, 4000)])).status() == 200
    confirmed = tower.post("{path}/confirmation", excusing_turns([(140, 150)]))
    expect confirmed.status() == 200 and confirmed.text_at("stage") == "awaiting_ruling"
    expect confirmed.json_at("unexcused") == json.encode([span(:off_corridor, 160, 160)])
  })
}

test "a case shows each party's own words, and who took each step" with scenarios {
  with_server(() => {
    parties = hire_parties()
    Parties { officer, pilot, tower, panel } = parties
    path = take_case(parties, add_straying(officer), :opened)
    (claimed, confirmed) =
      (excusing([span(:too_low, 0, 200)]), excusing([span(:off_corridor, 0, 200)]))
    _ = pilot.post("{path}/reply", claimed.replace("instruction", "weather"))
    _ = tower.post("{path}/confirmation", confirmed.replace("See the log.", "Only the turn."))
    _ = panel.post("{path}/ruling", fine)
    kill()
    start([])

    shown = panel.get(path)
    expect shown.json_at("deviations")
      == json.encode([span(:too_low, 55, 55), span(:off_corridor, 80, 120)])
    expect time.parse(shown.text_at("reply_due"))
      == time.parse(shown.text_at("opened_at")).map(at => at + day * 14)
    for (field, text) in [
      ("airline", "ABC"),
      ("stage", "upheld"),
      ("opened_by", member_id("officer")),
      ("reply.member_id", member_id("pilot")),
      ("reply.text", "See the log."),
      ("reply.excuses.0.cause", "weather"),
      ("reply.excuses.0.covers.kind", "too_low"),
      ("confirmation.member_id", member_id("tower")),
      ("confirmation.text", "Only the turn."),
      ("confirmation.excuses.0.cause", "instruction"),
      ("confirmation.excuses.0.covers.kind", "off_corridor"),
      ("ruling.member_id", member_id("panel")),
      ("ruling.reasons", "Too low over the school."),
    ] {
      expect shown.text_at(field) == text
    }
  })
}

test "someone who loses their role can't see a case by repeating an old request" with scenarios {
  with_server(() => {
    parties = hire_parties()
    path = take_case(parties, add_straying(parties.officer), :confirmed)
    panel = parties.panel.with_header("idempotency-key", "k")
    expect panel.post("{path}/ruling", fine).contains("See the log.")
    _ = log_in("admin").put("/roles/{member_id("panel")}", `{"role":"resident"}`)
    expect not panel.post("{path}/ruling", fine).contains("See the log.")
    expect panel.get(path).status() == 403
  })
}

test "when two panel members rule at once, there's one penalty" with scenarios {
  with_server(() => {
    parties = hire_parties()
    path = take_case(parties, add_straying(parties.officer), :confirmed)
    judges = [parties.panel, hire("chair", :panel)]
    replies =
      simulate(only: [], () => tasks.map_index(2, i => judges[i].post("{path}/ruling", fine)))
    expect replies.map(reply => reply.status()).sorted() == [200, 409]
    expect replies.any(reply => reply.body == parties.officer.get(path).body)
  })
}

test "whatever fails, an acknowledged ruling is kept, and a retry gets the same one"
    with scenarios {
  set_time_limit(5m)
  with_server(() => {
    parties = hire_parties()
    path = take_case(parties, add_straying(parties.officer), :confirmed)
    panel = parties.panel.with_header("idempotency-key", "k")
    first = simulate(() => panel.post("{path}/ruling", fine))
    if first.end is :status(200) { expect parties.officer.get(path).body == first.body }

    retry = panel.post("{path}/ruling", fine)
    expect retry.status() == 200 and parties.officer.get(path).body == retry.body
  })
}

test "every resident who complained follows the case, and reads the same one penalty"
    with scenarios {
  with_server(() => {
    Parties { officer, pilot, tower, panel } = hire_parties()
    (ann, bo) = (sign_up("ann").client, sign_up("bo").client)
    _ = complain(ann, second(100), point(9500, 1500))
    expect latest_status(ann) == "no_matching_flight"
    path = "/flights/{add_straying(officer)}/case"
    expect latest_status(ann) == "apparent_breach"
    _ = officer.post(path, "")
    expect latest_status(ann) == "awaiting_reply"
    _ = pilot.post("{path}/reply", excusing([]))
    _ = tower.post("{path}/confirmation", excusing([]))
    _ = panel.post("{path}/ruling", fine)

    outcome = `{"status":"upheld","upheld":["too_low"],"reasons":"Too low over the school.","penalty":1500.50}`
    expect ann.get("/me/complaints").json_at("items.0.outcome") == outcome
    expect complain(bo, second(50), point(5000, 0)).json_at("outcome") == outcome
    expect officer.post(path, "").status() == 409
    expect panel.post("{path}/ruling", fine).status() == 409

    _ = add_flight(officer, "ABC2", on_course(600))
    _ = complain(bo, second(650), point(5000, 0))
    expect latest_status(bo) == "no_deviation_found"
  })
}

test "a resident reads that a case was excused, and not that it was upheld" with scenarios {
  with_server(() => {
    parties = hire_parties()
    Parties { officer, pilot, tower, .. } = parties
    (ann, path) = (sign_up("ann").client, take_case(parties, add_straying(officer), :opened))
    _ = complain(ann, second(100), point(9500, 1500))
    everything = excusing([span(:off_corridor, 0, 200), span(:too_low, 0, 200)])
    _ = pilot.post("{path}/reply", everything)
    expect latest_status(ann) == "awaiting_confirmation"
    _ = tower.post("{path}/confirmation", everything)
    expect latest_outcome(ann) == `{"status":"excused","upheld":[],"reasons":null,"penalty":null}`
  })
}

test "a resident reads what the panel decided, with or without a breach" with scenarios {
  (ruling, outcome) = each(
    (
      `{"reasons":"Bad radar.","upheld":[]}`,
      `{"status":"dismissed","upheld":[],"reasons":"Bad radar.","penalty":null}`,
    ),
    (
      `{"reasons":"A warning.","upheld":[1]}`,
      `{"status":"upheld","upheld":["off_corridor"],"reasons":"A warning.","penalty":null}`,
    ),
  )

  with_server(() => {
    parties = hire_parties()
    ann = sign_up("ann").client
    path = take_case(parties, add_straying(parties.officer), :confirmed)
    _ = complain(ann, second(100), point(9500, 1500))
    expect latest_status(ann) == "awaiting_ruling"
    _ = parties.panel.post("{path}/ruling", ruling)
    expect latest_outcome(ann) == outcome
  })
}

fn with_staff(scene: fn()) {
  with_server(() => {
    _ = hire_parties()
    scene()
  })
}

fn add_another_flight(officer: TestClient) -> Text {
  count = officer.get("/flights").int_at("items.size")
  id_of(add_flight(officer, "ABC{count}", straying(count)))
}

// A customer is one resident. The next tests find each route by themselves.
fn set_up_customer(name: Str, role: Role = :resident) -> Customer {
  (resident, spare, admin) = (sign_up(name), log_in(name), log_in("admin"))
  _ = admin.put("/roles/{resident.id}", json.encode(role))
  (officer, pilot) = (log_in("officer"), log_in("pilot"))
  (tower, panel) = (log_in("tower"), log_in("panel"))

  // This leaves a flight with no case, and one at each stage, so that the search has every step
  // open to it.
  _ = add_another_flight(officer)
  for last in CaseStep.all {
    parties = Parties { officer, pilot, tower, panel }
    _ = take_case(parties, add_another_flight(officer), last, [span(:off_corridor, 0, 100)])
  }

  filed = complain(resident.client, second(100), point(9500, 1500))
  _ = settle(officer, filed.text_at("id"), filed.text_at("flight.id"))
  _ = correct_time(resident.client, filed.text_at("id"), second(101))
  Customer {
    people: [resident.client],
    staff: [admin, officer, pilot, tower, panel],
    staff_only: [
      "/roles/*", "/members/*", "POST /corridors", "/flights/*", "GET /complaints", "/cases",
      "/complaints/:id/candidates", "/complaints/:id/settlements",
    ],
    leavers: [(spare, spare.new_request("POST", "/logout", ""))],
  }
}

test "each route keeps residents apart" with scenarios {
  set_time_limit(5m)
  role = each(Role.resident, Role.known_resident)
  access_test.run(with_staff, name => set_up_customer(name, role), [:shared("GET /corridors/*")])
}

test "no sequence of requests breaks a rule" (seed: request_search.Seed) with scenarios {
  set_time_limit(5m)
  request_search.run(with_staff, seed, name => set_up_customer(name))
}

test "no other resident can tell that Ann has complained" with scenarios {
  set_time_limit(5m)
  two_worlds.run(with_staff, worlds => {
    (ann, bo) = (set_up_customer("ann").people[0], set_up_customer("bo").people[0])
    _ = worlds.secretly(
      owner: ann,
      outsiders: [bo, hire("kim", :known_resident), anonymous()],
      () => complain(ann, second(90), point(8500, 1500)),
    )
  })
}

test "no airline, air traffic, panel or admin can tell that Ann has complained" with scenarios {
  set_time_limit(5m)

  // An admin who makes themselves an officer is then part of the noise office.
  two_worlds.run(with_server, except: ["PUT /roles/:id"], worlds => {
    (parties, ann) = (hire_parties(), sign_up("ann").client)
    _ = take_case(parties, add_straying(parties.officer), :confirmed)
    _ = worlds.secretly(
      owner: ann,
      outsiders: [parties.pilot, parties.tower, parties.panel, log_in("admin")],
      () => complain(ann, second(100), point(9500, 1500)),
    )
  })
}

test "nobody else can tell that Ann's complaint was settled" with scenarios {
  set_time_limit(5m)
  two_worlds.run(with_server, except: ["PUT /roles/:id"], worlds => {
    (parties, ann, bo) = (hire_parties(), sign_up("ann").client, sign_up("bo").client)
    _ = take_case(parties, add_straying(parties.officer), :confirmed)
    flight_id = id_of(add_flight(parties.officer, "ABC2", strayed_track))
    id = id_of(complain(ann, second(1000)))
    expect complain(bo, second(100)).status() == 201
    _ = worlds.secretly(
      owner: parties.officer,
      outsiders: [bo, parties.pilot, parties.tower, parties.panel, log_in("admin")],
      () => settle(parties.officer, id, flight_id),
    )
  })
}

test "nobody else can tell that Ann corrected her complaint" with scenarios {
  set_time_limit(5m)
  two_worlds.run(with_server, except: ["PUT /roles/:id"], worlds => {
    (parties, ann, bo) = (hire_parties(), sign_up("ann").client, sign_up("bo").client)
    _ = take_case(parties, add_straying(parties.officer), :confirmed)
    id = id_of(complain(ann, second(1000)))
    expect complain(bo, second(100)).status() == 201
    _ = worlds.secretly(
      owner: ann,
      outsiders: [bo, parties.pilot, parties.tower, parties.panel, log_in("admin")],
      () => correct_time(ann, id, second(100)),
    )
  })
}

test "neither a resident nor another airline can tell what an airline replied" with scenarios {
  set_time_limit(5m)
  two_worlds.run(with_server, worlds => {
    parties = hire_parties()
    Parties { officer, pilot, .. } = parties
    (ann, rival) = (sign_up("ann").client, hire("rival", airline("XYZ")))
    path = take_case(parties, add_straying(officer), :opened) + "/reply"
    _ = complain(ann, second(100), point(9500, 1500))
    _ = worlds.secretly_either(
      owner: pilot,
      outsiders: [ann, rival],
      () => pilot.post(path, excusing([span(:too_low, 0, 200)])),
      () => pilot.post(path, `{"text":"Our pilot made a mistake.","excuses":[]}`),
    )
  })
}
