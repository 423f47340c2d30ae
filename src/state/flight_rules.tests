import /src/samples { eastbound, fix, second, straying }

test "only an officer records a corridor, and it never changes" {
  before = staffed()
  expect is_allowed(before, "officer", state => state.corridors.put("new", eastbound()))
  expect not is_allowed(before, "ann", state => state.corridors.put("new", eastbound()))
  expect not is_allowed(before, "officer", state => state.corridors.remove("east"))
}

test "only an officer records a departure, and only once" {
  expect is_allowed(
    with_flight(),
    "officer",
    state => add_flight(edit state, "next", straying(3601)),
  )
  expect not is_allowed(
    with_flight(),
    "ann",
    state => add_flight(edit state, "next", straying(3601)),
  )
  expect not is_allowed(
    with_flight(),
    "officer",
    state => add_flight(edit state, "next", straying(3600)),
  )
}

test "a flight is recorded only once it has flown, give or take 2 minutes" {
  ahead = each(120, 121)
  fixes: Track = [fix(9000, 0, 0, 0), fix(10_000 + ahead, 0, 0, 0)]
  expect is_allowed(staffed(), "officer", state => add_flight(edit state, "flight", fixes))
    == (ahead == 120)
}

test "no two flights share a fix, even at the far ends of the longest tracks" {
  var before = staffed()
  add_flight(edit before, "flight", [fix(0, 0, 0, 0), fix(3600, 0, 0, 0)])
  (start, height_ft) = (each(-3600, 3600), each(0, 1))
  fixes: Track = [fix(start, 0, 0, height_ft), fix(start + 3600, 0, 0, height_ft)]
  expect is_allowed(before, "officer", state => add_flight(edit state, "next", fixes, "ABC2"))
    == (height_ft != 0)
}

test "a track comes and goes with its flight" {
  expect not is_allowed(with_flight(), "officer", state => state.flights.remove("flight"))
  expect not is_allowed(with_flight(), "officer", state => state.tracks.remove("flight"))
  expect not is_allowed(with_flight(), "officer", state => state.tracks.put("flight", straying(1)))
}

test "a flight's findings are just what its track shows" {
  honest = with_flight().flights.get("flight") else panic("it was just added")
  flight = each(
    honest,
    Flight { ..honest, findings: [] },
    Flight { ..honest, findings: honest.findings + honest.findings },
    Flight { ..honest, gaps: [track.Gap { last_seen: second(0), next_seen: second(20) }] },
    Flight { ..honest, first_seen: second(1) },
    Flight { ..honest, last_seen: second(1) },
    Flight { ..honest, corridor_id: "nowhere" },
  )

  expect is_allowed(with_flight(), "officer", state => state.flights.put("flight", flight))
    == (flight == honest)
}

test "a flight can't be accused of what a gap in its stored track hides" {
  expect not is_allowed(staffed(), "officer", state => {
    add_flight(edit state, "flight", straying())
    fixes = straying()[..5] + straying()[13..]
    state.tracks.put("flight", fixes)
    _ = state.flights.update("flight", flight => { flight.gaps = track.gaps(fixes) })
  })
}
