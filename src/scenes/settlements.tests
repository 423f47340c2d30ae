// An officer says which flight a complaint was about.
import json
import tasks
import time
import server/scenarios { kill, start, wait }
import /src/samples { fix, second }
import /src/track { Fix }
import ./steps {
  Pair, add_flight, add_pair, airline, complain, expect_match, expect_refusal, expect_review, fine,
  hire, id_of, latest_outcome, latest_status, listed, log_in, member_id, parties_with, settle,
  sign_up, strayed_track, take_case, with_server,
}

test "a complaint is settled only on a candidate, and is then in its list" with scenarios {
  with_server(() => {
    (ann, Pair { officer, clear, strayed }) = (sign_up("ann").client, add_pair())
    late = id_of(complain(ann, second(1960)))
    too_late = id_of(complain(ann, second(1961)))
    early = id_of(complain(ann, second(-1650)))
    expect ann.get("/complaints/{late}").json_at("flight") == "null"
    for other in [clear, "nothing", ""] {
      expect_refusal(settle(officer, late, other), 409, "not_near")
    }

    expect_refusal(settle(officer, too_late, strayed), 409, "not_near")

    for id in [late, early] { expect settle(officer, id, strayed).status() == 200 }
    expect listed(officer, "/flights/{strayed}/complaints") == [early, late]
  })
}

const overhead_track: List<Fix> = [fix(20, 3000, 0, 500), fix(30, 4000, 2000, 500)]

test "a settlement outlasts a nearer track and a restart, until its flight is withdrawn"
    with scenarios {
  with_server(() => {
    (ann, Pair { officer, clear, strayed }) = (sign_up("ann").client, add_pair())
    (first, other) = (id_of(complain(ann, second(30))), id_of(complain(ann, second(30))))
    settled = settle(officer, first, strayed)
    expect settled.status() == 200 and settled.body == officer.get("/complaints/{first}").body
    expect settled.json_at("flight.closest_fix") == json.encode(strayed_track[1])
    expect settled.text_at("outcome.status") == "apparent_breach"
    expect listed(officer, "/flights/{strayed}/complaints") == [first]
    expect listed(officer, "/flights/{clear}/complaints") == [other]
    expect_review(officer, [other], [first])

    overhead = id_of(add_flight(officer, "ABC3", overhead_track))
    expect_match(ann, other, overhead, "track")
    expect_match(ann, first, strayed, "officer")
    kill()
    start([])
    expect_match(ann, first, strayed, "officer")

    expect settle(officer, first, overhead).status() == 200
    expect officer.delete("/flights/{overhead}").status() == 204
    for id in [first, other] { expect_match(ann, id, clear, "track") }
    expect listed(officer, "/flights/{clear}/complaints") == [other, first]
    history = ann.get("/complaints/{first}")
    expect history.int_at("settlements.size") == 2
    expect [0, 1].map(i => history.text_at("settlements.{i}.flight_id")) == [strayed, overhead]

    again = id_of(add_flight(officer, "ABC3", overhead_track))
    for id in [first, other] { expect_match(ann, id, again, "track") }
    expect_review(officer, [first], [other])

    not_ours = settle(officer, first, none)
    expect not_ours.json_at("flight") == "null" and not_ours.text_at("matched_by") == "officer"
    expect not_ours.text_at("outcome.status") == "no_matching_flight"
    expect not_ours.int_at("settlements.size") == 3
    expect not_ours.json_at("settlements.2.flight_id") == "null"
    expect listed(officer, "/flights/{again}/complaints") == [other]
    expect_review(officer, [], [other, first])
  })
}

test "settled complaints follow their flight's ruling, and leave its case as it was"
    with scenarios {
  with_server(() => {
    Pair { officer, clear, strayed } = add_pair()
    parties = parties_with(officer)
    path = take_case(parties, strayed, :confirmed)
    ruled = parties.panel.post("{path}/ruling", fine.replace("1500.50", "500"))

    residents = List.filled_by(3, number => sign_up("resident{number}").client)
    ids = residents.map(resident => id_of(complain(resident, second(30))))
    for i, resident in residents {
      _ = settle(officer, ids[i], strayed)
      expect latest_status(resident) == "upheld"
      expect latest_outcome(resident).contains(`"penalty":500.00`)
    }

    _ = settle(officer, ids[0], clear)
    expect latest_outcome(residents[0])
      == `{"status":"no_deviation_found","upheld":[],"reasons":null,"penalty":null}`
    expect officer.get(path).body == ruled.body
  })
}

test "only an officer sees candidates or settles, whether or not the complaint exists"
    with scenarios {
  with_server(() => {
    (ann, Pair { officer, strayed, .. }) = (sign_up("ann").client, add_pair())
    id = id_of(complain(ann, second(30)))
    others = [
      ann,
      hire("kim", :known_resident),
      hire("pilot", airline("ABC")),
      hire("tower", :air_traffic),
      hire("panel", :panel),
      log_in("admin"),
    ]
    for other in others {
      for asked in [id, "unknown"] {
        expect other.get("/complaints/{asked}/candidates").status() == 403
        expect settle(other, asked, strayed).status() == 403
        expect other.post("/complaints/{asked}/settlements", `{}`).status() == 403
      }
    }

    expect officer.get("/complaints/unknown/candidates").status() == 404
    expect settle(officer, "unknown", strayed).status() == 404
  })
}

test "a resident reads a settlement but not who made it, and it stays if its officer leaves"
    with scenarios {
  with_server(() => {
    (ann, Pair { officer, strayed, .. }) = (sign_up("ann").client, add_pair())
    id = id_of(complain(ann, second(30)))
    deputy = hire("deputy", :officer)
    deputy_id = member_id("deputy")
    wait(1m)
    asked_at = Clock.now().round_down(1ms)
    _ = settle(deputy, id, strayed, "It was the second one.")
    answered_at = Clock.now()
    expect deputy.delete("/me").status() == 204
    wait(2s)

    own = ann.get("/complaints/{id}")
    expect own.text_at("settlements.0.note") == "It was the second one."
    expect time.parse(own.text_at("settlements.0.at")) is some(at) and asked_at <= at <= answered_at
    for shown in [own, ann.get("/me/complaints")] {
      expect not shown.contains("member_id") and not shown.contains(deputy_id)
    }

    staff = officer.get("/complaints/{id}")
    expect staff.text_at("settlements.0.note") == "It was the second one."
    expect staff.text_at("settlements.0.member_id") == deputy_id
    expect sign_up("bo").client.get("/complaints/{id}").status() == 404
  })
}

test "a settlement needs a flight_id, and a note of 1 to 1,000 bytes" with scenarios {
  with_server(() => {
    (ann, Pair { officer, strayed, .. }) = (sign_up("ann").client, add_pair())
    id = id_of(complain(ann, second(30)))
    for note in ["", " \n", "é".repeat(500) + "a"] {
      expect settle(officer, id, strayed, note).status() == 400
    }

    for body in [`{"note":"By radar."}`, `{"flight_id":null}`, `{"flight_id":7,"note":"Seven."}`] {
      expect officer.post("/complaints/{id}/settlements", body).status() == 400
    }

    expect settle(officer, id, strayed, "é".repeat(500)).int_at("settlements.size") == 1
  })
}

test "a settlement is refused for its note, then for the limit, and then for its flight"
    with scenarios {
  with_server(() => {
    (ann, Pair { officer, clear, strayed }) = (sign_up("ann").client, add_pair())
    id = id_of(complain(ann, second(1960)))
    expect_refusal(settle(officer, id, clear), 409, "not_near")
    for _ in 0..20 { expect settle(officer, id, strayed).status() == 200 }
    expect_refusal(settle(officer, id, clear), 409, "too_many_settlements")
    expect settle(officer, id, clear, note: "").status() == 400
  })
}

test "a complaint is settled 20 times, even when officers go for the last at once" with scenarios {
  with_server(() => {
    (ann, Pair { officer, strayed, .. }) = (sign_up("ann").client, add_pair())
    id = id_of(complain(ann, second(30)))
    officers = [officer, hire("deputy", :officer), hire("chief", :officer)]
    for _ in 0..18 { expect settle(officer, id, none).status() == 200 }
    replies =
      simulate(only: [], () => tasks.map_index(3, i => settle(officers[i], id, strayed, "No. {i}")))
    expect replies.map(reply => reply.status()).sorted() == [200, 200, 409]

    shown = officer.get("/complaints/{id}")
    expect shown.int_at("settlements.size") == 20
    for i, reply in replies { expect shown.contains("No. {i}") == (reply.status() == 200) }
    expect_refusal(settle(officer, id, none), 409, "too_many_settlements")
  })
}

test "a flight that's withdrawn as it's settled on isn't shown" with scenarios {
  with_server(() => {
    (ann, Pair { officer, clear, strayed }) = (sign_up("ann").client, add_pair())
    (id, deputy) = (id_of(complain(ann, second(30))), hire("deputy", :officer))
    statuses = simulate(only: [], () => tasks.map_index(2, i => match i {
      0 => settle(officer, id, strayed).status()
      else => deputy.delete("/flights/{strayed}").status()
    }))

    is_settled = ann.get("/complaints/{id}").int_at("settlements.size") == 1
    expect statuses == if is_settled { [200, 204] } else { [409, 204] }
    expect_match(ann, id, clear, "track")
  })
}
