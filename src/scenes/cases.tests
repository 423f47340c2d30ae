// A case, from its opening to its ruling.
import json
import tasks
import time
import server/scenarios { day, kill, start, wait }
import /src/samples { fix, point, second, span, straying }
import ./steps {
  Parties, add_flight, add_straying, airline, complain, excusing, expect_refusal, fine, hire,
  hire_parties, id_of, log_in, member_id, strayed_track, take_case, with_server,
}

test "an officer opens one case for a flight that deviated, which only its airline is shown"
    with scenarios {
  with_server(() => {
    officer = hire("officer", :officer)
    (own, rival) = (hire("own", airline("ABC")), hire("rival", airline("XYZ")))
    id = add_straying(officer)
    path = "/flights/{id}/case"
    expect own.post(path, "").status() == 403
    expect officer.post(path, "").int_at("deviations.size") == 2
    expect_refusal(officer.post(path, ""), 409, "has_case")
    expect_refusal(officer.delete("/flights/{id}"), 409, "has_case")

    expect own.get("/cases?stage=awaiting_reply").text_at("items.0.flight_id") == id
    expect own.get("/cases?stage=upheld").int_at("items.size") == 0
    expect rival.get("/cases").int_at("items.size") == 0
    expect own.get(path).status() == 200 and rival.get(path).status() == 404
  })
}

test "no case can be opened over what a gap hides" with scenarios {
  with_server(() => {
    officer = hire("officer", :officer)
    flight = add_flight(officer, "ABC1", straying()[..5] + straying()[13..])
    expect flight.int_at("gaps.size") == 1
    expect_refusal(officer.post("/flights/{flight.text_at("id")}/case", ""), 409, "no_deviation")
  })
}

test "a case can be opened on a low fix that's on a gate, just after a gap" with scenarios {
  with_server(() => {
    officer = hire("officer", :officer)
    fixes = [fix(0, 3500, 0, 400), fix(16, 5000, 0, 500), fix(21, 5500, 0, 550)]
    flight = add_flight(officer, "ABC1", fixes)
    expect flight.int_at("gaps.size") == 1 and flight.int_at("findings.size") == 1
    expect flight.int_at("findings.0.low_pass.height_ft") == 500

    opened = officer.post("/flights/{flight.text_at("id")}/case", "")
    expect opened.status() == 201
    expect opened.json_at("deviations") == json.encode([span(:too_low, 16, 16)])
  })
}

test "a flight that's first seen late is recorded and matched, but has no case" with scenarios {
  with_server(() => {
    (ann, officer) = (hire("ann", :known_resident), hire("officer", :officer))
    flight = add_flight(officer, "ABC1", [fix(0, 19_800, 3000, 3000), fix(10, 18_800, 3000, 3000)])
    expect flight.status() == 201 and flight.int_at("findings.size") == 0

    opened = officer.post("/flights/{flight.text_at("id")}/case", "")
    expect_refusal(opened, 409, "no_deviation")
    expect complain(ann, second(0), point(19_800, 3000)).text_at("flight.id")
      == flight.text_at("id")
  })
}

test "a case goes from the airline to air traffic to the panel" with scenarios {
  with_server(() => {
    parties = hire_parties()
    Parties { officer, pilot, tower, panel } = parties
    path = take_case(parties, add_straying(officer), :opened)
    claimed = excusing([span(:off_corridor, 0, 200), span(:too_low, 0, 200)])
    expect hire("rival", airline("XYZ")).post("{path}/reply", claimed).status() == 404
    expect officer.post("{path}/reply", claimed).status() == 403
    expect pilot.post("{path}/reply", claimed.replace("00.000Z", "00.500Z")).status() == 400
    expect pilot.post("{path}/reply", claimed).int_at("unexcused.size") == 2

    expect pilot.post("{path}/confirmation", claimed).status() == 403
    expect panel.post("{path}/ruling", fine).status() == 409
    confirmed = tower.post("{path}/confirmation", excusing([span(:off_corridor, 0, 100)]))
    left = [span(:too_low, 55, 55), span(:off_corridor, 101, 120)]
    expect confirmed.json_at("unexcused") == json.encode(left)

    expect tower.post("{path}/ruling", fine).status() == 403
    expect panel.post("{path}/ruling", fine.replace("1500.50", "0")).status() == 400
    expect panel.post("{path}/ruling", fine).json_at("ruling.upheld") == json.encode([left[0]])
    expect pilot.get(path).json_at("ruling.penalty") == "1500.50"
  })
}

test "a case goes on after 14 days without a reply" with scenarios {
  with_server(() => {
    parties = hire_parties()
    Parties { officer, tower, .. } = parties
    path = take_case(parties, add_straying(officer), :opened)
    wait(day * 13)
    expect tower.post("{path}/confirmation", excusing([])).status() == 409
    wait(day)
    expect tower.get("/cases?stage=awaiting_confirmation").int_at("items.size") == 1
    expect tower.post("{path}/confirmation", excusing([])).text_at("stage") == "awaiting_ruling"
  })
}

fn excusing_turns(spans: [(Int, Int)]) -> Text {
  excusing(spans.map(((from, to)) => span(:off_corridor, from, to)))
}

test "an excuse that misses its flight is refused, and the right one can follow" with scenarios {
  with_server(() => {
    parties = hire_parties()
    Parties { officer, pilot, tower, .. } = parties
    path = take_case(parties, id_of(add_flight(officer, "ABC2", strayed_track)), :opened)
    an_hour_out = excusing_turns([(3750, 3770)])
    expect_refusal(tower.post("{path}/confirmation", an_hour_out), 409, "wrong_stage")
    expect_refusal(pilot.post("{path}/reply", an_hour_out), 400, "outside_the_flight")
    replied = pilot.post("{path}/reply", excusing([]))
    expect replied.status() == 200
    expect_refusal(pilot.post("{path}/reply", an_hour_out), 409, "wrong_stage")

    for missed in [(3750, 3770), (140, 149), (161, 170)] {
      refused = tower.post("{path}/confirmation", excusing_turns([missed]))
      expect_refusal(refused, 400, "outside_the_flight")
    }

    one_of_two = excusing_turns([(160, 170), (3750, 3770)])
    expect_refusal(tower.post("{path}/confirmation", one_of_two), 400, "outside_the_flight")
    expect officer.get(path).body == replied.body and replied.json_at("confirmation") == "null"

    confirmed = tower.post("{path}/confirmation", excusing_turns([(160, 170)]))
    expect confirmed.status() == 200 and confirmed.text_at("stage") == "excused"
  })
}

test "an excuse that shares a second with its flight is taken, even if it excuses nothing"
    with scenarios {
  with_server(() => {
    parties = hire_parties()
    Parties { officer, pilot, tower, .. } = parties
    path = take_case(parties, id_of(add_flight(officer, "ABC2", strayed_track)), :opened)
    expect pilot.post("{path}/reply", excusing_turns([(0, 4000)])).status() == 200
    confirmed = tower.post("{path}/confirmation", excusing_turns([(140, 150)]))
    expect confirmed.status() == 200 and confirmed.text_at("stage") == "awaiting_ruling"
    expect confirmed.json_at("unexcused") == json.encode([span(:off_corridor, 160, 160)])
  })
}

// Takes a case to the panel, with an excuse that's wholly inside its track's gap.
fn confirm_in_gap(parties: Parties) -> Text {
  fixes = [fix(0, 1000, 1500, 500), fix(10, 2000, 1500, 600), fix(30, 3000, 1500, 700)]
  flight_id = id_of(add_flight(parties.officer, "ABC6", fixes))
  take_case(parties, flight_id, :confirmed, [span(:off_corridor, 11, 29)])
}

test "an excuse that's wholly in a gap is taken, and excuses nothing" with scenarios {
  with_server(() => {
    parties = hire_parties()
    expect parties.panel.get(confirm_in_gap(parties)).json_at("unexcused")
      == json.encode([span(:off_corridor, 0, 10), span(:off_corridor, 30, 30)])
  })
}

test "a ruling upholds only unexcused portions, each once, and a penalty needs one" with scenarios {
  with_server(() => {
    parties = hire_parties()
    (panel, path) = (parties.panel, confirm_in_gap(parties) + "/ruling")
    expect_refusal(panel.post(path, `{"reasons":"Wide.","upheld":[2]}`), 400, "no_such_portion")
    unfounded = panel.post(path, `{"reasons":"Wide.","upheld":[],"penalty":500}`)
    expect_refusal(unfounded, 400, "penalty_without_breach")

    ruled = panel.post(path, `{"reasons":"Wide.","upheld":[1,1],"penalty":500}`)
    expect ruled.status() == 200 and ruled.text_at("stage") == "upheld"
    expect ruled.json_at("ruling.upheld") == json.encode([span(:off_corridor, 30, 30)])
  })
}

test "a case shows each party's own words, and who took each step" with scenarios {
  with_server(() => {
    parties = hire_parties()
    Parties { officer, pilot, tower, panel } = parties
    path = take_case(parties, add_straying(officer), :opened)
    (claimed, confirmed) =
      (excusing([span(:too_low, 0, 200)]), excusing([span(:off_corridor, 0, 200)]))
    _ = pilot.post("{path}/reply", claimed.replace("instruction", "weather"))
    _ = tower.post("{path}/confirmation", confirmed.replace("See the log.", "Only the turn."))
    _ = panel.post("{path}/ruling", fine)
    kill()
    start([])

    shown = panel.get(path)
    expect shown.json_at("deviations")
      == json.encode([span(:too_low, 55, 55), span(:off_corridor, 80, 120)])
    expect time.parse(shown.text_at("reply_due"))
      == time.parse(shown.text_at("opened_at")).map(at => at + day * 14)
    for (field, text) in [
      ("airline", "ABC"),
      ("stage", "upheld"),
      ("opened_by", member_id("officer")),
      ("reply.member_id", member_id("pilot")),
      ("reply.text", "See the log."),
      ("reply.excuses.0.cause", "weather"),
      ("reply.excuses.0.covers.kind", "too_low"),
      ("confirmation.member_id", member_id("tower")),
      ("confirmation.text", "Only the turn."),
      ("confirmation.excuses.0.cause", "instruction"),
      ("confirmation.excuses.0.covers.kind", "off_corridor"),
      ("ruling.member_id", member_id("panel")),
      ("ruling.reasons", "Too low over the school."),
    ] {
      expect shown.text_at(field) == text
    }
  })
}

test "someone who loses their role can't see a case by repeating an old request" with scenarios {
  with_server(() => {
    parties = hire_parties()
    path = take_case(parties, add_straying(parties.officer), :confirmed)
    panel = parties.panel.with_header("idempotency-key", "k")
    expect panel.post("{path}/ruling", fine).contains("See the log.")
    _ = log_in("admin").put("/roles/{member_id("panel")}", `{"role":"resident"}`)
    expect not panel.post("{path}/ruling", fine).contains("See the log.")
    expect panel.get(path).status() == 403
  })
}

test "when two panel members rule at once, there's one penalty" with scenarios {
  with_server(() => {
    parties = hire_parties()
    path = take_case(parties, add_straying(parties.officer), :confirmed)
    judges = [parties.panel, hire("chair", :panel)]
    replies =
      simulate(only: [], () => tasks.map_index(2, i => judges[i].post("{path}/ruling", fine)))
    expect replies.map(reply => reply.status()).sorted() == [200, 409]
    expect replies.any(reply => reply.body == parties.officer.get(path).body)
  })
}

test "whatever fails, an acknowledged ruling is kept, and a retry gets the same one"
    with scenarios {
  set_time_limit(5m)
  with_server(() => {
    parties = hire_parties()
    path = take_case(parties, add_straying(parties.officer), :confirmed)
    panel = parties.panel.with_header("idempotency-key", "k")
    first = simulate(() => panel.post("{path}/ruling", fine))
    if first.end is :status(200) { expect parties.officer.get(path).body == first.body }

    retry = panel.post("{path}/ruling", fine)
    expect retry.status() == 200 and parties.officer.get(path).body == retry.body
  })
}
