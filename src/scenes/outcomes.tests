// What a resident reads about their flight's case.
import server/scenarios
import /src/samples { on_course, point, second, span }
import ./steps {
  Parties, add_flight, add_straying, complain, excusing, fine, hire_parties, latest_outcome,
  latest_status, sign_up, take_case, with_server,
}

test "every resident who complained follows the case, and reads the same one penalty"
    with scenarios {
  with_server(() => {
    Parties { officer, pilot, tower, panel } = hire_parties()
    (ann, bo) = (sign_up("ann").client, sign_up("bo").client)
    _ = complain(ann, second(100), point(9500, 1500))
    expect latest_status(ann) == "no_matching_flight"
    path = "/flights/{add_straying(officer)}/case"
    expect latest_status(ann) == "apparent_breach"
    _ = officer.post(path, "")
    expect latest_status(ann) == "awaiting_reply"
    _ = pilot.post("{path}/reply", excusing([]))
    _ = tower.post("{path}/confirmation", excusing([]))
    _ = panel.post("{path}/ruling", fine)

    outcome = `{"status":"upheld","upheld":["too_low"],"reasons":"Too low over the school.","penalty":1500.50}`
    expect ann.get("/me/complaints").json_at("items.0.outcome") == outcome
    expect complain(bo, second(50), point(5000, 0)).json_at("outcome") == outcome
    expect officer.post(path, "").status() == 409
    expect panel.post("{path}/ruling", fine).status() == 409

    _ = add_flight(officer, "ABC2", on_course(600))
    _ = complain(bo, second(650), point(5000, 0))
    expect latest_status(bo) == "no_deviation_found"
  })
}

test "a resident reads that a case was excused, and not that it was upheld" with scenarios {
  with_server(() => {
    parties = hire_parties()
    Parties { officer, pilot, tower, .. } = parties
    (ann, path) = (sign_up("ann").client, take_case(parties, add_straying(officer), :opened))
    _ = complain(ann, second(100), point(9500, 1500))
    everything = excusing([span(:off_corridor, 0, 200), span(:too_low, 0, 200)])
    _ = pilot.post("{path}/reply", everything)
    expect latest_status(ann) == "awaiting_confirmation"
    _ = tower.post("{path}/confirmation", everything)
    expect latest_outcome(ann) == `{"status":"excused","upheld":[],"reasons":null,"penalty":null}`
  })
}

test "a resident reads what the panel decided, with or without a breach" with scenarios {
  (ruling, outcome) = each(
    (
      `{"reasons":"Bad radar.","upheld":[]}`,
      `{"status":"dismissed","upheld":[],"reasons":"Bad radar.","penalty":null}`,
    ),
    (
      `{"reasons":"A warning.","upheld":[1]}`,
      `{"status":"upheld","upheld":["off_corridor"],"reasons":"A warning.","penalty":null}`,
    ),
  )

  with_server(() => {
    parties = hire_parties()
    ann = sign_up("ann").client
    path = take_case(parties, add_straying(parties.officer), :confirmed)
    _ = complain(ann, second(100), point(9500, 1500))
    expect latest_status(ann) == "awaiting_ruling"
    _ = parties.panel.post("{path}/ruling", ruling)
    expect latest_outcome(ann) == outcome
  })
}
